// Why taking the gaps out of a series moves no real reading's neighbors. None of this is compiled.

part of proved

proof fn same_before(
  readings: [Int?],
  real: [Int],
  positions: [Size],
  rank: Size,
  goal: Goal,
  ties: Ties,
  with_gaps: Size?,
  without: Size?,
) {
  require are_the_real_ones(readings, real, positions), rank < real.size
  require beats.is_neighbor_before(
    readings,
    (a, b) => outranks(a, b, goal),
    ties,
    positions[rank],
    with_gaps,
  )
  require beats.is_neighbor_before(
    real,
    (a, b) => if goal is :high { a > b } else { a < b },
    ties,
    rank,
    without,
  )

  claim with_gaps == without.map(found => positions[found])
}

proof fn same_after(
  readings: [Int?],
  real: [Int],
  positions: [Size],
  rank: Size,
  goal: Goal,
  ties: Ties,
  with_gaps: Size?,
  without: Size?,
) {
  require are_the_real_ones(readings, real, positions), rank < real.size
  require beats.is_neighbor_after(
    readings,
    (a, b) => outranks(a, b, goal),
    ties,
    positions[rank],
    with_gaps,
  )
  require beats.is_neighbor_after(
    real,
    (a, b) => if goal is :high { a > b } else { a < b },
    ties,
    rank,
    without,
  )

  claim with_gaps == without.map(found => positions[found])
}
