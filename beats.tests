// A scan, and the questions that its standings answer. The other subjects have files in tests/.
import random
import ./tests/helpers { Level, every_ranking, next_answer }

fn all_before(standings: Standings) -> List<Size?> {
  List.filled_by(standings.size, at => standings.before(at))
}

fn all_after(standings: Standings) -> List<Size?> {
  List.filled_by(standings.size, at => standings.after(at))
}

test "an item's neighbors are the nearest that beat it" {
  highs = scan([3, 1, 4, 2], greater, each(Ties.all))
  expect all_before(highs) == [none, 0, none, 2]
  expect all_after(highs) == [2, 2, none, none]

  lows = scan([3, 1, 4, 2], lesser, each(Ties.all))
  expect all_before(lows) == [none, none, 1, 1]
  expect all_after(lows) == [1, none, 3, none]
}

test "a tie that counts ends a reign on both sides" {
  standings = scan([9, 5, 1, 5, 5, 9], greater, :ties_count)
  expect all_before(standings) == [none, 0, 1, 1, 3, 0]
  expect all_after(standings) == [5, 3, 3, 4, 5, none]
  expect standings.reign(3) == Stretch { start: 2, end: 4 }
}

test "a reign runs through the ties that are ignored" {
  standings = scan([9, 5, 1, 5, 5, 9], greater, :ties_ignored)
  expect all_before(standings) == [none, 0, 1, 0, 0, none]
  expect all_after(standings) == [none, 5, 3, 5, 5, none]
  expect standings.reign(3) == Stretch { start: 1, end: 5 }
}

test "items that differ can still tie" {
  standings = scan(["fig", "plum", "pear", "quince"], (a, b) => a.size > b.size, :ties_count)
  expect all_after(standings) == [1, 2, 3, none]
}

test "an item that's only equaled stays unbeaten if ties are ignored" {
  expect scan([5, 5, 5, 2], greater, :ties_ignored).unbeaten() == [0, 1, 2, 3]
  expect scan([5, 5, 5, 2], greater, :ties_count).unbeaten() == [2, 3]
  expect scan(List<Int>(), greater, each(Ties.all)).unbeaten().is_empty()
}

// The slow model: look outward from each item until something beats it.
fn expect_plain_neighbors(levels: [Int], ties: Ties) {
  standings = scan(levels, greater, ties)
  expect standings.size == levels.size
  var unbeaten = List<Size>()
  for at, level in levels {
    to_beat = if ties is :ties_count { level } else { level + 1 }
    before = levels[..at].find_last_where(other => other >= to_beat)
    after = levels[at + 1..].find_where(other => other >= to_beat).map(offset => at + 1 + offset)
    expect standings.before(at) == before
    expect standings.after(at) == after
    expect standings.reign(at).start == (before else -1) + 1
    expect standings.reign(at).end == (after else levels.size)
    if after is none { unbeaten.push(at) }
  }

  expect standings.unbeaten() == unbeaten
}

// Every way to rank up to six items, ties included, and the empty list too.
fn short_lists() -> List<List<Int>> {
  var lists = List<List<Int>>()
  for size in 0..=6 { lists.append(every_ranking(size)) }
  lists
}

test "neighbors match a plain search on every short list" {
  ties = each(Ties.all)
  for levels in short_lists() { expect_plain_neighbors(levels, ties) }
}

test "neighbors match a plain search" (levels: List<Level>, ties: Ties) {
  expect_plain_neighbors(levels.map(level => Int(level)), ties)
}

type Shape = rising | falling | flat | sawtooth | valley

fn shaped(shape: Shape, size: Size) -> List<Int> {
  List.filled_by(size, at => match shape {
    :rising => at
    :falling => -at
    :flat => 0
    :sawtooth => -(at % 100)
    :valley => (at - size / 2).abs()
  })
}

test "a scan makes at most three comparisons for each item" {
  levels = shaped(each(Shape.all), each(0, 1, 20_000))
  var comparisons = 0
  _ = scan(levels, (a, b) => {
    comparisons += 1
    a > b
  }, each(Ties.all))

  expect comparisons <= 3 * levels.size
}

// The proofs take it that a pair always gets the same answer. Here each call's answer is the next
// bit of a number, which tries every way that a scan of five items can go. The numbers are even,
// since a scan is refused if its first answer is yes.
test "a comparison that changes its mind gets no more calls, and each stretch still has a leader" {
  ties = each(Ties.all)
  for answers in 0..(1 << 15) by 2 {
    var comparisons = 0
    standings = scan([0; 5], (_, _) => next_answer(answers, edit comparisons), ties)
    expect comparisons <= 15
    var credits = List.filled(5, 0)
    for start in 0..5 {
      for end in start + 1..=5 { credits[standings.leader(Stretch { start, end })] += 1 }
    }

    for at, count in credits { expect standings.stretches_led(at) == count }
  }
}

test "equaling a record sets one only if ties are ignored" {
  levels = [2, 3, 3, 4, 1, 5]
  strict = scan(levels, greater, :ties_count)
  expect strict.records() == [0, 1, 3, 5]
  expect strict.record_streaks().map(run => (run.start, run.end)) == [(0, 2), (3, 4), (5, 6)]

  lenient = scan(levels, greater, :ties_ignored)
  expect lenient.records() == [0, 1, 2, 3, 5]
  expect lenient.record_streaks().map(run => (run.start, run.end)) == [(0, 4), (5, 6)]
}

test "equal items hold one record if ties count, and otherwise one each" {
  expect scan([5, 5, 5], (a, b) => a > b, :ties_count).records() == [0]
  expect scan([5, 5, 5], (a, b) => a > b, :ties_ignored).records() == [0, 1, 2]
}

test "records match a running best, and streaks group them" (levels: List<Level>, ties: Ties) {
  var records = List<Size>(), best = -1
  for at, level in levels {
    if level > best or (level == best and ties is :ties_ignored) { records.push(at) }
    best = max(best, level)
  }

  standings = scan(levels, greater, ties)
  expect standings.records() == records

  var in_streaks = List<Size>(), last_end = -1
  for streak in standings.record_streaks() {
    expect last_end < streak.start < streak.end
    for at in streak.start..streak.end { in_streaks.push(at) }
    last_end = streak.end
  }

  expect in_streaks == records
}

test "a tied stretch goes to the earliest of its best items" {
  standings = scan([1, 5, 5, 2], greater, each(Ties.all))
  expect standings.leader(Stretch { start: 0, end: 4 }) == 1
  expect standings.territory(1) == Stretch { start: 0, end: 4 }
  expect standings.territory(2) == Stretch { start: 2, end: 4 }
  expect List.filled_by(4, at => standings.stretches_led(at)) == [1, 6, 2, 1]
}

test "weighting the items by the stretches that they lead adds up the lows of all stretches" {
  levels = [3, 1, 2, 4]
  lows = scan(levels, lesser, each(Ties.all))
  expect List.filled_by(4, at => lows.stretches_led(at)) == [1, 6, 2, 1]

  var weighted: i128 = 0, sum_of_lows = 0
  for at, level in levels {
    weighted += level * lows.stretches_led(at)
    for end in at + 1..=4 {
      sum_of_lows += levels[at..end].min() else panic("an empty stretch")
    }
  }

  expect weighted == 17 and sum_of_lows == 17
}

test "the lead changes only when a better item comes" {
  standings = scan([1, 3, 3, 2, 5, 5, 4, 6], greater, each(Ties.all))
  for (start, end, leader) in [(0, 4, 1), (2, 4, 2), (3, 4, 3), (0, 7, 4), (5, 7, 5), (0, 8, 7)] {
    expect standings.leader(Stretch { start, end }) == leader
  }
}

// The slow model: go through every stretch, and credit the first of its greatest items.
fn expect_plain_credits(levels: [Int], ties: Ties) {
  standings = scan(levels, greater, ties)
  var credits = List.filled(levels.size, 0)
  for start in 0..levels.size {
    var best = start
    for last in start..levels.size {
      if levels[last] > levels[best] { best = last }
      credits[best] += 1
      expect standings.leader(Stretch { start, end: last + 1 }) == best
      expect standings.territory(best).start <= start and last < standings.territory(best).end
    }
  }

  for at, count in credits { expect standings.stretches_led(at) == count }
}

test "each stretch of every short list is credited once" {
  ties = each(Ties.all)
  for levels in short_lists() { expect_plain_credits(levels, ties) }
}

test "each stretch is credited once" (levels: List<Level>, ties: Ties) {
  expect_plain_credits(levels.map(level => Int(level)), ties)
}

// The lead seldom changes in the lists above.
test "each stretch of a trend with dips and ties is credited once" (seed: u64, ties: Ties) {
  var rng = random.new(seed), level = 0
  levels = List.filled_by(100, _ => {
    level += rng.below(5) - 1
    level
  })

  expect_plain_credits(levels, ties)
}

// A stretch over the top of a hill is far from its leader at both ends.
test "each stretch of a rough hill is credited once" (seed: u64, ties: Ties) {
  var rng = random.new(seed)
  expect_plain_credits(List.filled_by(120, at => rng.below(4) - (at - 40).abs()), ties)
}
