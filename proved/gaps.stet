// What's proved of a series with gaps, under the ready-made comparisons.

part of proved

// Which of the two comparisons a series with gaps is scanned by.
pub type Goal = high | low

pub fn scan_with_gaps(readings: [Int?], goal: Goal, ties: Ties) -> Standings {
  claim never panics
  claim result.size == readings.size
  claim every at in 0..readings.size {
    beats.is_neighbor_before(readings, (a, b) => outranks(a, b, goal), ties, at, result.before(at))
      and beats.is_neighbor_after(
        readings,
        (a, b) => outranks(a, b, goal),
        ties,
        at,
        result.after(at),
      )
  }

  // A gap is never a record.
  claim every at, reading in readings { reading is not none or not result.is_record(at) }

  match goal {
    :high => beats.scan(readings, beats.greater_with_gaps, ties, beats.is_missing)
    :low => beats.scan(readings, beats.lesser_with_gaps, ties, beats.is_missing)
  }
}

// A real reading has the neighbors that it would have with the gaps taken out, and is a record
// exactly when it would be one. `rank` is its position once they're out.
pub fn scan_with_and_without_gaps(
  readings: [Int?],
  real: [Int],
  positions: [Size],
  rank: Size,
  goal: Goal,
  ties: Ties,
) -> (Standings, Standings) {
  proved require are_the_real_ones(readings, real, positions) and rank < real.size

  spec at = positions[rank]
  claim result.0.before(at) == result.1.before(rank).map(found => positions[found])
  claim result.0.after(at) == result.1.after(rank).map(found => positions[found])
  claim result.0.is_record(at) == result.1.is_record(rank)

  with_gaps = scan_with_gaps(readings, goal, ties)
  without = match goal {
    :high => beats.scan(real, beats.greater, ties)
    :low => beats.scan(real, beats.lesser, ties)
  }

  proof same_before(
    readings,
    real,
    positions,
    rank,
    goal,
    ties,
    with_gaps.before(at),
    without.before(rank),
  )
  proof same_after(
    readings,
    real,
    positions,
    rank,
    goal,
    ties,
    with_gaps.after(at),
    without.after(rank),
  )
  (with_gaps, without)
}

// A report never counts a day on which nothing was measured, as the record before or in a row.
pub fn report_with_gaps(history: [Int?], today: Int?, ties: Ties) -> Report {
  claim if today is none {
    result.records_in_a_row == 0 and result.record_before is none
  }

  claim if result.record_before is some(record) {
    record.at < history.size and history[record.at] is not none
  }

  claim every day, reading in history {
    if reading is none { result.records_in_a_row <= history.size - day }
  }

  var tally = Tally.of(history, beats.greater_with_gaps, ties, beats.is_missing)
  tally.add(today, beats.greater_with_gaps, beats.is_missing)
}

// A rolling high or low is never a gap if anything was measured, and is the earliest of the best.
pub fn leader_with_gaps(readings: [Int?], goal: Goal, ties: Ties, stretch: Stretch) -> Size {
  require stretch.start < stretch.end <= readings.size

  claim stretch.start <= result < stretch.end
  claim every at in stretch.start..stretch.end {
    if readings[at] is some(other) {
      readings[result] is some(best)
        and (if goal is :high { best >= other } else { best <= other })
        and (best != other or result <= at)
    }
  }

  match goal {
    :high => beats.scan(readings, beats.greater_with_gaps, ties, beats.is_missing).leader(stretch)
    :low => beats.scan(readings, beats.lesser_with_gaps, ties, beats.is_missing).leader(stretch)
  }
}

// Any real reading beats a gap, for highs and lows alike, and two gaps tie.
pub spec fn outranks(a: Int?, b: Int?, goal: Goal) -> Bool {
  match (a, b) {
    (some(reading), some(rival)) => if goal is :high { reading > rival } else { reading < rival }
    (some(_), none) => true
    (none, _) => false
  }
}

// `real` is the readings with the gaps taken out, and `positions` says where each of them was.
pub spec fn are_the_real_ones(readings: [Int?], real: [Int], positions: [Size]) -> Bool {
  real.size == positions.size
    and (every rank, at in positions { at < readings.size and readings[at] == real[rank] })
    and (every later in 0..positions.size {
      every rank in 0..later { positions[rank] < positions[later] }
    })
    and every at, reading in readings { reading is none or positions.has(at) }
}
