// Scans and tallies millions of readings with gaps. Each series takes about a second at most, and
// would take minutes if an item searched through the gaps, or a comparison copied a reading.
import beats { Stretch, Tally, Ties, greater_with_gaps, is_missing, lesser_with_gaps }
import tasks
import /tests/callers { Caller }
import ./helpers { confirm }

const size = 2_000_000

fn main() {
  limits = tasks.Limits { cpu: :total(10s) }
  for ties in Ties.all {
    tasks.isolated(limits: limits, () => try_a_late_start(ties))

    // These open with a real reading, so a caller that leaves out is_gap gets the same answers.
    for caller in Caller.all {
      tasks.isolated(limits: limits, () => try_one_long_outage(ties, caller))
      tasks.isolated(limits: limits, () => try_weekdays(ties, caller))
      tasks.isolated(limits: limits, () => try_a_long_text(ties, caller))
    }
  }
}

fn try_a_late_start(ties: Ties) {
  var tally = Tally<Int?>.new(ties)
  for _ in 0..size {
    confirm(tally.add(none, lesser_with_gaps, is_missing).records_in_a_row == 0, "an opening gap")
  }

  report = tally.add(5, lesser_with_gaps, is_missing)
  confirm(report.record_before is none and report.records_in_a_row == 1, "the first reading")
  confirm(beats.scan(tally.items, lesser_with_gaps, ties, is_missing).records() == [size], "a scan")
}

// The float is in a record, as in the demo. `stet prove` proves scan's claims again for the items
// of each script, and can't for bare floats, with or without gaps.
data Day { reading: F64? }

fn is_skipped(day: Day) -> Bool { day.reading is none }

fn try_one_long_outage(ties: Ties, caller: Caller) {
  var days = List.filled(size, Day { reading: none })
  days[0].reading = 2.0
  days[size - 1].reading = 1.0
  highs = caller.scan(days, (a, b) => greater_with_gaps(a.reading, b.reading), ties, is_skipped)
  confirm(highs.before(size - 1) == 0 and highs.records() == [0], "highs")
  for start in 1..size {
    confirm(highs.leader(Stretch { start, end: size }) == size - 1, "leader")
  }

  lows = caller.scan(days, (a, b) => lesser_with_gaps(a.reading, b.reading), ties, is_skipped)
  confirm(lows.after(0) == size - 1 and lows.records() == [0, size - 1], "lows")
}

// The price falls on five days of the week, and is missing on the other two.
fn try_weekdays(ties: Ties, caller: Caller) {
  var tally = Tally<Int?>.new(ties)
  for at in 0..size {
    day = at % 7
    price: Int? = if day < 5 { -at } else { none }
    report = caller.add(edit tally, price, lesser_with_gaps, is_missing)
    confirm(report.records_in_a_row == if day < 5 { day + 1 } else { 0 }, "records in a row")

    week = Stretch { start: max(0, at - 6), end: at + 1 }
    confirm(tally.standings.leader(week) == at - max(0, day - 4), "rolling low")
  }
}

data Entry { name: Text? }

fn is_unnamed(entry: Entry) -> Bool { entry.name is none }

// The last entry is compared with nearly all the others.
fn try_a_long_text(ties: Ties, caller: Caller) {
  var entries = List.filled_by(size, at => Entry { name: if at < size / 2 { "a" } else { none } })
  entries.push(Entry { name: "z".repeat(size) })
  standings = caller.scan(entries, (a, b) => greater_with_gaps(a.name, b.name), ties, is_unnamed)
  confirm(standings.unbeaten() == [size], "the long text")

  names = entries.map(entry => entry.name)
  by_name = caller.scan(names, greater_with_gaps, ties, is_missing)
  confirm(by_name.unbeaten() == [size], "the names alone")
}
