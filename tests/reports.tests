import beats { PastRecord, Report, Stretch, Tally, Ties, greater, lesser }
import ./helpers { Level, every_ranking, row }

test "each addition says what it beat" {
  var tally = Tally<Int>.new(:ties_ignored)
  expect tally.add(30, greater) == row(0, none, [], none, 1)
  expect tally.add(50, greater) == row(1, none, [0], PastRecord { at: 0, stood_for: 1 }, 2)
  expect tally.add(20, greater) == row(2, 1, [], none, 0)
  expect tally.add(40, greater) == row(3, 1, [2], none, 0)
  expect tally.add(50, greater) == row(4, none, [3], PastRecord { at: 1, stood_for: 3 }, 1)
  expect tally.standings.unbeaten() == [1, 4]
  expect tally.add(60, greater) == row(5, none, [1, 4], PastRecord { at: 4, stood_for: 1 }, 2)
}

test "a tie that counts ends a reign once, and leaves its territory and its record standing" {
  var tally = Tally.of([30, 50, 20, 40], greater, :ties_count)
  expect tally.add(50, greater) == row(4, 1, [1, 3], none, 0)
  expect tally.standings.unbeaten() == [4]
  expect tally.standings.reign(1) == Stretch { start: 0, end: 4 }
  expect tally.standings.territory(1) == Stretch { start: 0, end: 5 }
  expect tally.standings.stretches_led(1) == 8
  expect tally.add(60, greater) == row(5, none, [4], PastRecord { at: 1, stood_for: 4 }, 1)
}

test "records in a row reach back into the history" {
  var tally = Tally.of([9, 7, 8, 6, 5], lesser, :ties_count)
  expect tally.add(4, lesser) == row(5, none, [4], PastRecord { at: 4, stood_for: 1 }, 3)
}

// A tolerance isn't a valid order, but it isn't refused. Here 1 ties with 0 and then with 2.
test "a reign is ended only once, even if its item ties with two that don't tie" {
  var tally = Tally.of([1], (a, b) => a > b + 1, :ties_count)
  expect tally.add(0, (a, b) => a > b + 1).reigns_ended == [0]
  expect tally.add(2, (a, b) => a > b + 1).reigns_ended == [1]
  expect tally.standings.after(0) == 1
}

fn does_beat(level: Int, other: Int, ties: Ties) -> Bool {
  level > other or (level == other and ties is :ties_count)
}

// The slow model: the report on the last of these items, found by searching all the others.
fn plain_report(levels: [Int], ties: Ties) -> Report {
  at = levels.size - 1
  beaten_by = levels[..at].find_last_where(level => does_beat(level, levels[at], ties))
  var ended = List<Size>()
  for earlier in 0..at {
    offset = levels[earlier + 1..].find_where(level => does_beat(level, levels[earlier], ties))
    if offset == at - earlier - 1 { ended.push(earlier) }
  }

  are_records = List.filled_by(levels.size, own => {
    not levels[..own].any(level => does_beat(level, levels[own], ties))
  })

  previous = if are_records[at] {
    are_records[..at].find_last_where(is_one => is_one)
  } else {
    none
  }

  in_a_row = at - (are_records.find_last_where(is_one => not is_one) else -1)
  record_before = previous.map(record => PastRecord { at: record, stood_for: at - record })
  row(at, beaten_by, ended, record_before, in_a_row)
}

fn expect_plain_reports(history: [Int], feed: [Int], ties: Ties) {
  levels = history + feed
  var tally = Tally.of(history, greater, ties)
  for at in history.size..levels.size {
    expect tally.add(levels[at], greater) == plain_report(levels[..at + 1], ties)
  }
}

test "reports match a plain search, on every way to rank five items" {
  ties = each(Ties.all)
  known = each(0..5)
  for levels in every_ranking(5) { expect_plain_reports(levels[..known], levels[known..], ties) }
}

test "reports match a plain search" (history: List<Level>, feed: List<Level>, ties: Ties) {
  expect_plain_reports(history.map(level => Int(level)), feed.map(level => Int(level)), ties)
}

test "reports match a plain search on a trend with dips and ties, where records keep coming" {
  levels = List.filled_by(60, at => at / 2 + at * at % 7 - 3 * (at / 9 % 2))
  known = each(0..60)
  expect_plain_reports(levels[..known], levels[known..], each(Ties.all))
}
