// Asks for about a million leaders of long stretches, in each of several lists that trend. Each
// list takes under a second, and would take minutes if leader took a step for each change of lead.
import beats { Standings, Stretch, Ties }
import tasks

const size = 1_000_000
const window = 100_000

fn main() {
  limits = tasks.Limits { cpu: :total(10s) }
  for ties in Ties.all {
    tasks.isolated(limits: limits, () => try_rising_prefixes(ties))
    tasks.isolated(limits: limits, () => try_falling_steps(ties))
    tasks.isolated(limits: limits, () => try_uneven_steps(ties))
    tasks.isolated(limits: limits, () => try_a_hill(ties))
  }
}

fn confirm_leader(standings: Standings, start: Size, end: Size, leader: Size) {
  if standings.leader(Stretch { start, end }) != leader {
    panic("the leader from {start} up to {end} isn't {leader}")
  }
}

fn try_rising_prefixes(ties: Ties) {
  standings = beats.scan(List.filled_by(size, at => at), beats.greater, ties)
  for end in 1..=size { confirm_leader(standings, 0, end, end - 1) }
}

fn try_falling_steps(ties: Ties) {
  standings = beats.scan(List.filled_by(size, at => -(at / 3)), beats.lesser, ties)
  confirm_leader(standings, 0, 100_000, 99_999)
  confirm_leader(standings, 2, 100_002, 99_999)
  confirm_leader(standings, 3, 100_003, 100_002)
  for end in window..=size {
    confirm_leader(standings, end - window, end, (end - 1) / 3 * 3)
  }
}

// Shortcuts are joined by their lengths, so here the steps are from 1 to 7 items wide. Each item's
// level is the position at which its step begins.
fn try_uneven_steps(ties: Ties) {
  var levels = List<Size>()
  while levels.size < size {
    for width in 1..=7 { levels.grow_by(width, levels.size) }
  }

  standings = beats.scan(levels, beats.greater, ties)
  for end in window..=size {
    confirm_leader(standings, end - window, end, levels[end - 1])
  }
}

// Both ends of these stretches are far from the top. The way down has dips from 0 to 6 items wide.
fn try_a_hill(ties: Ties) {
  var levels = List.filled_by(size + 1, at => at)
  while levels.size <= 2 * size {
    for width in 0..7 {
      levels.push(2 * size - levels.size)
      levels.grow_by(width, -size)
    }
  }

  standings = beats.scan(levels, beats.greater, ties)
  for reach in 0..=size {
    confirm_leader(standings, size - reach, size + reach + 1, size)
  }
}
