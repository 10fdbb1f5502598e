// Why adding up by item and adding up by stretch agree. Both total one table, which has a cell for
// each item, start and end, and they only take its cells in different orders.

part of proved

proof fn sums_agree(standings: Standings, worth: [Int]) {
  require worth.size == standings.size

  spec positions = range_list(0, worth.size)
  claim positions.sum(at => weighted(standings, worth, at))
    == positions.sum(start => leaders_from(standings, worth, start))

  prove every start in positions {
    leaders_from(standings, worth, start)
      == positions.sum(at => earned_from(standings, worth, at, start))
  } by {
    sums_agree_from(standings, worth, start)
  }

  prove every at in positions {
    weighted(standings, worth, at)
      == positions.sum(start => earned_from(standings, worth, at, start))
  } by {
    sum_scaled(
      positions,
      worth[at],
      start => standings.count_led_from(at, start),
      start => earned_from(standings, worth, at, start),
    )
  }

  sum_by_rows_or_columns(
    positions,
    positions,
    (at, start) => earned_from(standings, worth, at, start),
    at => weighted(standings, worth, at),
    start => leaders_from(standings, worth, start),
  )
}

// The same, for just the stretches that begin at one position.
proof fn sums_agree_from(standings: Standings, worth: [Int], start: Int) {
  require worth.size == standings.size, 0 <= start < worth.size

  spec positions = range_list(0, worth.size)
  spec ends = range_list(0, worth.size + 1)
  claim leaders_from(standings, worth, start)
    == positions.sum(at => earned_from(standings, worth, at, start))

  prove every end in ends {
    leader_worth(standings, worth, start, end)
      == positions.sum(at => earned(standings, worth, at, start, end))
  } by {
    only_the_leader_earns(standings, worth, start, end)
  }

  prove every at in positions {
    earned_from(standings, worth, at, start)
      == ends.sum(end => earned(standings, worth, at, start, end))
  } by {
    sum_scaled(
      ends,
      worth[at],
      end => standings.credit(at, start, end),
      end => earned(standings, worth, at, start, end),
    )
  }

  sum_by_rows_or_columns(
    positions,
    ends,
    (at, end) => earned(standings, worth, at, start, end),
    at => earned_from(standings, worth, at, start),
    end => leader_worth(standings, worth, start, end),
  )
}

proof fn only_the_leader_earns(standings: Standings, worth: [Int], start: Int, end: Int) {
  require worth.size == standings.size, 0 <= start < worth.size, 0 <= end <= worth.size

  spec positions = range_list(0, worth.size)
  claim leader_worth(standings, worth, start, end)
    == positions.sum(at => earned(standings, worth, at, start, end))

  if start < end {
    leader = standings.leader(Stretch { start, end })
    sum_differs_at(positions, leader, at => earned(standings, worth, at, start, end), _ => 0)
  }
}

// How many stretches begin before `limit`.
proof fn stretches_before(standings: Standings, ones: [Int], limit: Int) {
  require ones.size == standings.size, every one in ones { one == 1 }
  require 0 <= limit <= ones.size
  decreases limit

  claim 2 * range_list(0, limit).sum(start => leaders_from(standings, ones, start))
    == limit * (2 * ones.size - limit + 1)

  if limit > 0 {
    stretches_before(standings, ones, limit - 1)
    beats.sum_of_band(
      ones.size + 1,
      end => leader_worth(standings, ones, limit - 1, end),
      limit,
      ones.size + 1,
      1,
    )
  }
}

spec fn earned(standings: Standings, worth: [Int], at: Int, start: Int, end: Int) -> Int {
  (worth.get(at) else 0) * standings.credit(at, start, end)
}

spec fn earned_from(standings: Standings, worth: [Int], at: Int, start: Int) -> Int {
  (worth.get(at) else 0) * standings.count_led_from(at, start)
}
