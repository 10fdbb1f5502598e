// Why stretches_led can multiply instead of counting. None of this is compiled.

part of beats

// Any start from the territory's up to the item goes with any end from there up to the territory's.
proof fn count_is_product(standings: Standings, at: Size) {
  require at < standings.size

  spec territory = standings.territory(at)
  claim standings.count_led(at) == (at + 1 - territory.start) * (territory.end - at)

  prove every start in 0..standings.size {
    standings.count_led_from(at, start)
      == if territory.start <= start <= at { territory.end - at } else { 0 }
  } by {
    sum_of_band(
      standings.size + 1,
      end => standings.credit(at, start, end),
      at + 1,
      territory.end + 1,
      if territory.start <= start <= at { 1 } else { 0 },
    )
  }

  sum_of_band(
    standings.size,
    start => standings.count_led_from(at, start),
    territory.start,
    at + 1,
    territory.end - at,
  )
}

// The sum of terms that have one value in from..to, and are 0 elsewhere.
internal proof fn sum_of_band(size: Int, term: fn(Int) -> Int, from: Int, to: Int, value: Int) {
  require 0 <= from <= to <= size
  require every at in 0..size {
    term(at) == if from <= at < to { value } else { 0 }
  }

  decreases size

  claim range_list(0, size).sum(term) == (to - from) * value

  if size > 0 {
    sum_of_band(size - 1, term, min(from, size - 1), min(to, size - 1), value)
  }
}
