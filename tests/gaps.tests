// Scans and tallies of series with gaps. The comparisons themselves are in comparisons.tests.
import beats { PastRecord, Report, Standings, Stretch, Tally, Ties }
import beats { greater_with_gaps, is_missing, lesser_with_gaps }
import ./callers { Caller }
import ./helpers { every_series, row }

fn highs(readings: [Int?], ties: Ties) -> Standings {
  beats.scan(readings, greater_with_gaps, ties, is_missing)
}

fn lows(readings: [Int?], ties: Ties) -> Standings {
  beats.scan(readings, lesser_with_gaps, ties, is_missing)
}

fn neighbors(standings: Standings, at: Size) -> (Size?, Size?) {
  (standings.before(at), standings.after(at))
}

test "a gap keeps its position, and a reign runs on through it" {
  standings = highs([18, none, 15, none, none, 17, 21], each(Ties.all))
  expect standings.size == 7
  expect neighbors(standings, 2) == (0, 5)
  expect neighbors(standings, 5) == (0, 6)
  expect standings.reign(5) == Stretch { start: 1, end: 6 }
  expect standings.records() == [0, 6]
  expect standings.leader(Stretch { start: 1, end: 5 }) == 2
}

test "a gap loses among lows too" {
  standings = lows([5, none, 3, 4, none, 2], each(Ties.all))
  expect standings.records() == [0, 2, 5]
  expect standings.after(0) == 2
  expect neighbors(standings, 3) == (2, 5)
  expect standings.leader(Stretch { start: 0, end: 2 }) == 0
  expect standings.leader(Stretch { start: 1, end: 5 }) == 2
}

test "a gap breaks a streak" {
  standings = highs([1, 2, none, 3, 4], each(Ties.all))
  expect standings.records() == [0, 1, 3, 4]
  expect standings.record_streaks() == [Stretch { start: 0, end: 2 }, Stretch { start: 3, end: 5 }]
}

test "two gaps tie" {
  ties = each(Ties.all)
  standings = highs([4, none, none, 1], ties)
  expect neighbors(standings, 1) == (0, if ties is :ties_count { 2 } else { 3 })
  expect neighbors(standings, 2) == (if ties is :ties_count { 1 } else { 0 }, 3)
  expect standings.before(3) == 0
  expect standings.unbeaten() == [0, 3]
}

test "a tally reports on gaps, and counts them in how long a record stood" {
  var tally = Tally<Int?>.of([9, 7], lesser_with_gaps, :ties_count, is_missing)
  expect tally.add(none, lesser_with_gaps, is_missing) == row(2, 1, [], none, 0)
  expect tally.add(8, lesser_with_gaps, is_missing) == row(3, 1, [2], none, 0)
  expect tally.add(none, lesser_with_gaps, is_missing) == row(4, 3, [], none, 0)
  expect tally.add(6, lesser_with_gaps, is_missing)
    == row(5, none, [1, 3, 4], PastRecord { at: 1, stood_for: 4 }, 1)
}

test "a stretch of nothing but gaps is led by its first" {
  expect highs([4, none, none, 1], each(Ties.all)).leader(Stretch { start: 1, end: 3 }) == 1
  expect lows([none, none], each(Ties.all)).leader(Stretch { start: 0, end: 2 }) == 0
}

test "a gap leads only the stretches that have no real reading" {
  ties = each(Ties.all)
  readings: List<Int?> = [none, 4, none, none, 4]
  for standings in [highs(readings, ties), lows(readings, ties)] {
    expect List.filled_by(5, at => standings.stretches_led(at)) == [1, 8, 2, 1, 3]
    expect standings.territory(2) == Stretch { start: 2, end: 4 }
  }
}

test "a gap that opens the series isn't a record" {
  ties = each(Ties.all)
  standings = highs([none, none, none, 5, none, 7], ties)
  expect standings.records() == [3, 5]
  expect standings.record_streaks() == [Stretch { start: 3, end: 4 }, Stretch { start: 5, end: 6 }]
  expect lows([none], ties).records().is_empty()
}

test "a tally's first record is its first real reading" {
  ties = each(Ties.all)
  var tally = Tally<Int?>.new(ties)
  readings: List<Int?> = [none, none, none, 5, none, 7]
  reports = readings.map(reading => tally.add(reading, greater_with_gaps, is_missing))
  expect reports.map(report => report.records_in_a_row) == [0, 0, 0, 1, 0, 1]
  expect reports[..5].all(report => report.record_before is none)
  expect reports[5].record_before == PastRecord { at: 3, stood_for: 2 }

  ended: List<Size> = if ties is :ties_count { [2] } else { [0, 1, 2] }
  expect reports[3].reigns_ended == ended
}

test "a gap that ends a history breaks its streak, and leaves its record standing" {
  var tally = Tally<Int?>.of([1, 2, none], greater_with_gaps, each(Ties.all), is_missing)
  expect tally.add(3, greater_with_gaps, is_missing)
    == row(3, none, [1, 2], PastRecord { at: 1, stood_for: 2 }, 1)
}

test "a history of nothing but gaps holds no record to break" {
  ties = each(Ties.all)
  var tally = Tally<Int?>.of([none, none], lesser_with_gaps, ties, is_missing)
  reports = [9, 7, 7].map(reading => tally.add(reading, lesser_with_gaps, is_missing))
  records = reports.map(report => (report.record_before, report.records_in_a_row))
  expect records[0] == (none, 1)
  expect records[1] == (PastRecord { at: 2, stood_for: 1 }, 2)
  match ties {
    :ties_ignored => expect records[2] == (PastRecord { at: 3, stood_for: 1 }, 3)
    :ties_count => expect records[2] == (none, 0)
  }
}

test "a series of nothing but gaps has a leader, and no records" {
  standings = highs([none, none, none], each(Ties.all))
  expect standings.records().is_empty() and standings.record_streaks().is_empty()
  expect standings.leader(Stretch { start: 0, end: 3 }) == 0
}

test "a trailing gap is unbeaten, and isn't a record" {
  standings = highs([9, 5, none], each(Ties.all))
  expect standings.records() == [0]
  expect standings.unbeaten() == [0, 1, 2]
}

test "a gap isn't a record even if the comparison lets it win, and it keeps its neighbors" {
  ties = each(Ties.all)
  var tally = Tally<Int>.new(ties)
  levels = [1, 99, 100]
  reports = levels.map(level => tally.add(level, beats.greater, item => item == 99))
  expect reports[1] == row(1, none, [0], none, 0)
  expect reports[2] == row(2, none, [1], PastRecord { at: 0, stood_for: 2 }, 1)
  expect beats.scan(levels, beats.greater, ties, item => item == 99).records() == [0, 2]
}

test "an item that only a gap beats isn't a record either" {
  ties = each(Ties.all)
  scanned = beats.scan([1, 99, 50, 100], beats.greater, ties, item => item == 99)
  expect scanned.records() == [0, 3]
  expect scanned.before(2) == 1

  var tally = Tally.of([1, 99], beats.greater, ties, item => item == 99)
  expect tally.add(50, beats.greater, item => item == 99) == row(2, 1, [], none, 0)
  expect tally.add(100, beats.greater, item => item == 99)
    == row(3, none, [1, 2], PastRecord { at: 0, stood_for: 3 }, 1)
}

test "is_gap is asked about each item once" {
  var asked = List<Int>()
  var tally = Tally.of([2, 1], beats.greater, each(Ties.all), item => {
    asked.push(item)
    false
  })

  _ = tally.add(3, beats.greater, item => {
    asked.push(item)
    false
  })

  expect asked == [2, 1, 3]
}

data Day { low: F64?, grade: Text? }

fn grades_higher(a: Day, b: Day) -> Bool { greater_with_gaps(a.grade, b.grade) }

test "the reading can be a field of the caller's own type" {
  ties = each(Ties.all)
  days = [
    Day { low: 2.5, grade: "b" },
    Day { low: none, grade: "c" },
    Day { low: 1.0, grade: none },
  ]

  caller = each(Caller.all)
  cold = caller.scan(days, (a, b) => lesser_with_gaps(a.low, b.low), ties, day => day.low is none)
  expect cold.records() == [0, 2]

  var tally = Tally<Day>.new(ties)
  for today in days {
    _ = caller.add(edit tally, today, grades_higher, day => day.grade is none)
  }

  expect tally.standings.records() == [0, 1]
}

data Session { date: Text, close: F64? }

fn closes_higher(a: Session, b: Session) -> Bool { greater_with_gaps(a.close, b.close) }

test "a gap can be an item of the caller's own type, with a field missing" {
  ties = each(Ties.all)
  closes: List<F64?> = [none, 100.0, 101.5, none, 99.0]
  days = List.filled_by(5, at => Session { date: "January {at + 1}", close: closes[at] })
  scanned = beats.scan(days, closes_higher, ties, day => day.close is none)

  var tally = Tally<Session>.new(ties)
  for today in days {
    _ = tally.add(today, closes_higher, day => day.close is none)
  }

  for standings in [scanned, tally.standings, tally.snapshot()] {
    expect standings.records() == [1, 2]
    expect standings.record_streaks() == [Stretch { start: 1, end: 3 }]
  }
}

// Few levels make many ties. They lie on both sides of 0, to catch a gap that's taken for 0.
type SignedLevel = Int where -2 <= it <= 2

type Goal = high | low

fn is_better(a: Int?, b: Int?, goal: Goal) -> Bool {
  if goal is :high { greater_with_gaps(a, b) } else { lesser_with_gaps(a, b) }
}

// The slow model: scan the real readings alone, and put the positions back.
fn expect_to_pass_over_gaps(standings: Standings, readings: [Int?], goal: Goal, ties: Ties) {
  var real = List<Int>(), positions = List<Size>()
  for at, reading in readings {
    if reading is some(level) {
      real.push(level)
      positions.push(at)
    }
  }

  plain = beats.scan(real, (a, b) => if goal is :high { a > b } else { a < b }, ties)
  expect standings.size == readings.size
  for rank, at in positions {
    expect standings.before(at) == plain.before(rank).map(found => positions[found])
    expect standings.after(at) == plain.after(rank).map(found => positions[found])
    expect standings.is_record(at) == plain.is_record(rank)
  }

  for start in 0..readings.size {
    first = positions.count(at => at < start)
    for end in start + 1..=readings.size {
      real_ones = Stretch { start: first, end: positions.count(at => at < end) }
      leader = if real_ones.end > first { positions[plain.leader(real_ones)] } else { start }
      expect standings.leader(Stretch { start, end }) == leader
    }
  }
}

// A gap is beaten by the nearest real reading, or by any item at all if ties count.
fn expect_gaps_to_lose(standings: Standings, readings: [Int?], ties: Ties) {
  beats_a_gap = readings.map(reading => reading is not none or ties is :ties_count)
  for at, reading in readings {
    if reading is not none { continue }
    before = beats_a_gap[..at].find_last_where(does => does)
    after = beats_a_gap[at + 1..].find_where(does => does).map(offset => at + 1 + offset)
    expect neighbors(standings, at) == (before, after)
    expect not standings.is_record(at)
  }
}

// The slow model: what a report should say of records, found by searching back from its item.
fn expect_plain_report(report: Report, scanned: Standings) {
  are_records = List.filled_by(report.at + 1, at => scanned.is_record(at))
  last_other = are_records.find_last_where(is_one => not is_one) else -1
  expect report.records_in_a_row == report.at - last_other

  previous = are_records[..report.at].find_last_where(is_one => is_one and are_records[report.at])
  expect report.record_before == previous.map(at => PastRecord { at, stood_for: report.at - at })
}

fn expect_plain_answers(readings: [Int?], history_size: Size, goal: Goal, ties: Ties) {
  scanned = beats.scan(readings, (a, b) => is_better(a, b, goal), ties, is_missing)
  var tally = Tally.of(readings[..history_size], (a, b) => is_better(a, b, goal), ties, is_missing)
  for reading in readings[history_size..] {
    expect_plain_report(tally.add(reading, (a, b) => is_better(a, b, goal), is_missing), scanned)
  }

  for standings in [scanned, tally.standings] {
    expect_to_pass_over_gaps(standings, readings, goal, ties)
    expect_gaps_to_lose(standings, readings, ties)
  }
}

test "gaps change nothing for the real readings, in every short series of three levels" {
  goal = each(Goal.all)
  ties = each(Ties.all)
  choices: List<Int?> = [none, -1, 0, 1]
  for size in 0..=6 {
    for readings in every_series(choices, size) {
      for history_size in 0..=size { expect_plain_answers(readings, history_size, goal, ties) }
    }
  }
}

test "gaps change nothing for the real readings" (
  history: List<SignedLevel?>,
  feed: List<SignedLevel?>,
  goal: Goal,
  ties: Ties,
) {
  readings = (history + feed).map(reading => reading.map(level => Int(level)))
  expect_plain_answers(readings, history.size, goal, ties)
}

// The tests from here on leave out is_gap on purpose, since a program that does keeps its answers.

test "a scan or a tally that isn't told of gaps treats an opening one as any other item" {
  readings: List<Int?> = [none, none, 3, none, 4]
  expect beats.scan(readings, greater_with_gaps, :ties_count).records() == [0, 2, 4]
  expect beats.scan(readings, greater_with_gaps, :ties_ignored).records() == [0, 1, 2, 4]

  var tally = Tally<Int?>.new(each(Ties.all))
  expect tally.add(none, greater_with_gaps) == row(0, none, [], none, 1)
  expect tally.add(3, greater_with_gaps) == row(1, none, [0], PastRecord { at: 0, stood_for: 1 }, 2)
  expect tally.add(none, greater_with_gaps) == row(2, 1, [], none, 0)
}

test "a tally that isn't told of gaps gives the same reports, if a real reading opens it" {
  var tally = Tally<Int?>.of([9, 7], lesser_with_gaps, :ties_count)
  expect tally.add(none, lesser_with_gaps) == row(2, 1, [], none, 0)
  expect tally.add(8, lesser_with_gaps) == row(3, 1, [2], none, 0)
  expect tally.add(none, lesser_with_gaps) == row(4, 3, [], none, 0)
  expect tally.add(6, lesser_with_gaps)
    == row(5, none, [1, 3, 4], PastRecord { at: 1, stood_for: 4 }, 1)
}
