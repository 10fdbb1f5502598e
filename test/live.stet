// Adds a million items to each of several tallies, and asks questions after every one. Each tally
// takes well under a second, and would take minutes if an addition or a question went through all
// the items so far, or copied them.
import beats { PastRecord, Standings, Stretch, Tally, Ties, greater }
import tasks
import ./helpers { confirm }

const size = 1_000_000
const window = 100_000

fn main() {
  limits = tasks.Limits { cpu: :total(10s) }
  for ties in Ties.all {
    tasks.isolated(limits: limits, () => try_rising(ties))
    tasks.isolated(limits: limits, () => try_falling(ties))
    tasks.isolated(limits: limits, () => try_flat(ties))
    tasks.isolated(limits: limits, () => try_falling_after_a_rise(ties))
  }
}

fn last_window(standings: Standings) -> Stretch {
  Stretch { start: max(0, standings.size - window), end: standings.size }
}

fn try_rising(ties: Ties) {
  var tally = Tally<Int>.new(ties)
  for at in 0..size {
    confirm(tally.add(at, greater).records_in_a_row == at + 1, "records in a row")
    confirm(tally.standings.leader(last_window(tally.standings)) == at, "rising leader")
  }

  confirm(tally.snapshot().records().size == size, "snapshot")
}

fn try_falling(ties: Ties) {
  var tally = Tally<Int>.new(ties)
  for at in 0..size {
    confirm(tally.add(size - 1 - at, greater).reigns_ended.is_empty(), "no reign ended")
    stretch = last_window(tally.standings)
    confirm(tally.standings.leader(stretch) == stretch.start, "falling leader")
  }

  positions = List<Size>.filled_by(size, at => at)
  confirm(tally.standings.unbeaten() == positions, "unbeaten")

  report = tally.add(size, greater)
  confirm(report.reigns_ended == positions, "every reign ended")
  confirm(report.record_before == PastRecord { at: 0, stood_for: size }, "record before")
}

fn try_flat(ties: Ties) {
  var tally = Tally<Int>.new(ties), ended = 0
  for at in 0..size {
    ended += tally.add(7, greater).reigns_ended.size
    confirm(tally.standings.stretches_led(0) == at + 1, "stretches led")
    confirm(tally.standings.territory(at / 2).end == at + 1, "territory")
    confirm(tally.standings.reign(at).end == at + 1, "reign")
  }

  confirm(ended + tally.add(8, greater).reigns_ended.size == size, "each tie ended once")
}

// Both ends of these stretches are far from their leader, so only the shortcuts can find it
// quickly.
fn try_falling_after_a_rise(ties: Ties) {
  var tally = Tally<Int>.of(List.filled_by(size, at => at), greater, ties)
  for reach in 0..size {
    at = tally.add(size - reach, greater).at
    confirm(tally.standings.leader(Stretch { start: size - reach, end: at + 1 }) == size, "the top")
  }
}
