// What's proved of the counts that stretches_led gives, for any standings.

part of proved

// Weighting each item by stretches_led gives the same total as asking every stretch for its leader,
// whatever the items are worth. So no stretch is counted twice, left out or given to another item.
pub proof fn weighting_adds_up_the_leaders(standings: Standings, worth: [Int]) {
  require worth.size == standings.size

  claim range_list(0, worth.size).sum(at => weighted(standings, worth, at))
    == range_list(0, worth.size).sum(start => leaders_from(standings, worth, start))

  sums_agree(standings, worth)
}

// The counts add up to the number of stretches that a list has.
pub proof fn counts_add_up(standings: Standings) {
  spec size = standings.size
  claim 2 * range_list(0, size).sum(at => standings.count_led(at)) == size * (size + 1)

  ones = range_list(0, size).map(_ => 1)
  sums_agree(standings, ones)
  sum_same(range_list(0, size), at => standings.count_led(at), at => weighted(standings, ones, at))
  stretches_before(standings, ones, size)
}

pub spec fn weighted(standings: Standings, worth: [Int], at: Int) -> Int {
  if 0 <= at < min(standings.size, worth.size) {
    worth[at] * standings.stretches_led(at)
  } else {
    0
  }
}

// The total worth of the leaders of all the stretches that begin here.
pub spec fn leaders_from(standings: Standings, worth: [Int], start: Int) -> Int {
  range_list(0, worth.size + 1).sum(end => leader_worth(standings, worth, start, end))
}

pub spec fn leader_worth(standings: Standings, worth: [Int], start: Int, end: Int) -> Int {
  if not (0 <= start < end <= standings.size and standings.size == worth.size) { return 0 }
  worth[standings.leader(Stretch { start, end })]
}
