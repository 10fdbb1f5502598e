import beats { Standings, Stretch, Tally, Ties, greater }
import ./helpers { Level, every_ranking, next_answer }

fn expect_same_answers(live: Standings, scanned: Standings) {
  expect live.size == scanned.size
  expect live.records() == scanned.records()
  expect live.record_streaks() == scanned.record_streaks()
  expect live.unbeaten() == scanned.unbeaten()
  for at in 0..scanned.size {
    expect live.before(at) == scanned.before(at)
    expect live.after(at) == scanned.after(at)
    expect live.reign(at) == scanned.reign(at)
    expect live.is_record(at) == scanned.is_record(at)
    expect live.territory(at) == scanned.territory(at)
    expect live.stretches_led(at) == scanned.stretches_led(at)
    for end in at + 1..=scanned.size {
      stretch = Stretch { start: at, end }
      expect live.leader(stretch) == scanned.leader(stretch)
    }
  }
}

fn expect_to_keep_up(history: [Int], feed: [Int], ties: Ties) {
  levels = history + feed
  var tally = Tally.of(history, greater, ties)
  expect_same_answers(tally.standings, beats.scan(history, greater, ties))
  for at in history.size..levels.size {
    _ = tally.add(levels[at], greater)
    expect_same_answers(tally.standings, beats.scan(levels[..at + 1], greater, ties))
  }

  expect tally.items == levels
}

test "a tally keeps up with a scan, on every way to rank five items" {
  ties = each(Ties.all)
  known = each(0..5)
  for levels in every_ranking(5) { expect_to_keep_up(levels[..known], levels[known..], ties) }
}

test "a tally keeps up with a scan" (history: List<Level>, feed: List<Level>, ties: Ties) {
  expect_to_keep_up(history.map(level => Int(level)), feed.map(level => Int(level)), ties)
}

test "a tally keeps up with a scan over a hill, where leaders take shortcuts" {
  levels = List.filled_by(70, at => at % 3 - (at - 20).abs())
  known = each(0, 20, 45)
  expect_to_keep_up(levels[..known], levels[known..], each(Ties.all))
}

test "an empty tally has no records, and nothing unbeaten" {
  tally = Tally<Int>.new(each(Ties.all))
  expect tally.standings.size == 0
  expect tally.standings.records().is_empty()
  expect tally.standings.unbeaten().is_empty()
}

test "later additions don't change a snapshot" {
  ties = each(Ties.all)
  var tally = Tally.of([1, 3, 3, 2], greater, ties)
  snapshot = tally.snapshot()
  _ = tally.add(5, greater)
  expect tally.standings.leader(Stretch { start: 0, end: 5 }) == 4
  expect tally.standings.leader(Stretch { start: 0, end: 4 }) == 1
  expect tally.standings.after(2) == 4
  expect snapshot.size == 4
  expect snapshot.after(2) is none
  expect_same_answers(snapshot, beats.scan([1, 3, 3, 2], greater, ties))
}

test "a tally and its copy carry on apart" {
  var original = Tally.of([5, 3], greater, each(Ties.all))
  var copied = copy original
  expect original.add(9, greater).reigns_ended == [0, 1]
  expect copied.add(1, greater).reigns_ended.is_empty()
  expect original.standings.unbeaten() == [2]
  expect copied.standings.unbeaten() == [0, 1, 2]
}

data Quote { venue: Text, note: Str, price: F64 }

test "items can be of the caller's own type, even one that borrows" {
  var tally = Tally<Quote>.new(:ties_count)
  for (venue, price) in [("north", 2.5), ("south", 1.0), ("east", 2.5)] {
    _ = tally.add(Quote { venue, note: venue, price }, (a, b) => greater(a.price, b.price))
  }

  expect tally.standings.unbeaten().map(at => tally.items[at].venue) == ["east"]
}

test "a tally makes at most three comparisons for each item" (
  history: List<Level>,
  feed: List<Level>,
  ties: Ties,
) {
  var comparisons = 0
  var tally = Tally.of(history, (a, b) => {
    comparisons += 1
    a > b
  }, ties)

  for level in feed {
    _ = tally.add(level, (a, b) => {
      comparisons += 1
      a > b
    })

    expect comparisons <= 3 * tally.items.size
  }
}

// Each call's answer is the next bit of a number, as in the same test of a scan.
test "a comparison that changes its mind gets no more calls, and the answers of a scan" {
  ties = each(Ties.all)
  for answers in 0..(1 << 12) by 2 {
    var tally = Tally<Int>.new(ties), comparisons = 0
    for _ in 0..4 {
      _ = tally.add(0, (_, _) => next_answer(answers, edit comparisons))
    }

    expect comparisons <= 12

    comparisons = 0
    scanned = beats.scan([0; 4], (_, _) => next_answer(answers, edit comparisons), ties)
    expect_same_answers(tally.standings, scanned)
  }
}
