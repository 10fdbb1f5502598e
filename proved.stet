// This file is only here for its proofs, and the package's users can't import it.
import ./beats { Report, Standings, Stretch, Tally, Ties }

part proofs/gaps, proofs/weighting

// A generic function is only proved for the comparisons that it's given. This one stands for all of
// them, valid or not: the items are labels, and `better` lists the pairs in which the first wins.
// In the same way, `gaps` stands for every is_gap.
pub fn scan_by_any_comparison(
  items: [Int],
  better: Set<(Int, Int)>,
  gaps: Set<Int>,
  ties: Ties,
) -> Standings {
  claim never panics except [beats.refuse_unless_strict]
  claim terminates

  // It gives no answer if the first item is better than itself.
  claim items.size == 0 or not better.has((items[0], items[0]))

  // scan's own bound counts the calls of its helper. No call of the comparison goes around that.
  claim look_up.calls.size == beats.compare.calls.size
  claim if succeeds { look_up.calls.size <= 3 * items.size }

  beats.scan(items, (a, b) => look_up(better, a, b), ties, a => gaps.has(a))
}

// A claim can't count the calls of a closure, so the comparison needs a name.
fn look_up(better: Set<(Int, Int)>, a: Int, b: Int) -> Bool { better.has((a, b)) }

// A scan is only refused if its first item is better than itself, so a valid order never is.
pub fn scan_without_refusal(
  items: [Int],
  better: Set<(Int, Int)>,
  gaps: Set<Int>,
  ties: Ties,
) -> Standings {
  proved require items.size == 0
    or not better.has((items[0], items[0]))
    or is_strict_weak_order(items, (a, b) => better.has((a, b)))

  claim never panics

  scan_by_any_comparison(items, better, gaps, ties)
}

// Someone who writes >= is never given standings, unless there are no items to be wrong about.
pub fn scan_by_at_least(items: [Int], ties: Ties) -> Standings {
  claim items.size == 0

  beats.scan(items, (a, b) => a >= b, ties)
}

// A stretch is credited to the earliest of its best items.
pub fn leader_by_any_comparison(
  items: [Int],
  better: Set<(Int, Int)>,
  gaps: Set<Int>,
  ties: Ties,
  stretch: Stretch,
) -> Size {
  require stretch.start < stretch.end <= items.size

  claim if is_strict_weak_order(items, (a, b) => better.has((a, b))) {
    beats.is_first_best(items, (a, b) => better.has((a, b)), result, stretch)
  }

  scan_by_any_comparison(items, better, gaps, ties).leader(stretch)
}

// "The warmest since" is never a lie. This uses none of the package's definitions, so it would
// catch a slip in those, or in `greater`.
pub fn warmest_since(highs: [Int], today: Size) -> Size? {
  require today < highs.size

  claim if result is some(day) { day < today and highs[day] >= highs[today] }
  claim every day in (result else -1) + 1..today { highs[day] < highs[today] }

  beats.scan(highs, beats.greater, :ties_count).before(today)
}

// The same for the other side, the other comparison and the other rule for ties.
pub fn next_cheaper(prices: [Int], today: Size) -> Size? {
  require today < prices.size

  claim if result is some(day) { today < day < prices.size and prices[day] < prices[today] }
  claim every day in today + 1..(result else prices.size) { prices[day] >= prices[today] }

  beats.scan(prices, beats.lesser, :ties_ignored).after(today)
}

// This stands for every tally: one that's new or has a history, after any number of additions.
pub fn tally_by_any_comparison(
  items: [Int],
  history_size: Size?,
  better: Set<(Int, Int)>,
  gaps: Set<Int>,
  ties: Ties,
) -> Tally<Int> {
  require (history_size else 0) <= items.size

  claim never panics except [beats.refuse_unless_strict]
  claim terminates
  claim result.items == items and result.ties == ties
  claim result.is_right_under((a, b) => look_up(better, a, b))
  claim result.standings.have_the_gaps_of(items, a => gaps.has(a))

  // It gives no answer if the first item is better than itself, however that arrives.
  claim items.size == 0 or not better.has((items[0], items[0]))

  claim look_up.calls.size == beats.compare.calls.size
  claim if succeeds { look_up.calls.size <= 3 * items.size }

  var tally = if history_size is some(size) {
    Tally.of(items[..size], (a, b) => look_up(better, a, b), ties, a => gaps.has(a))
  } else {
    Tally<Int>.new(ties)
  }

  for at in (history_size else 0)..items.size {
    invariant tally.items == items[..at] and tally.ties == ties
    invariant tally.is_right_under((a, b) => look_up(better, a, b))
    invariant tally.standings.have_the_gaps_of(tally.items, a => gaps.has(a))
    invariant at == 0 or not better.has((items[0], items[0]))
    invariant look_up.calls.size == beats.compare.calls.size
    invariant beats.compare.calls.size + tally.standings.comparisons_saved() <= 3 * at

    _ = tally.add(items[at], (a, b) => look_up(better, a, b), a => gaps.has(a))
  }

  tally
}

// A history is only refused if a scan of it would be.
pub fn start_without_refusal(
  items: [Int],
  better: Set<(Int, Int)>,
  gaps: Set<Int>,
  ties: Ties,
) -> Tally<Int> {
  proved require items.size == 0 or not better.has((items[0], items[0]))

  claim never panics

  Tally.of(items, (a, b) => look_up(better, a, b), ties, a => gaps.has(a))
}

// An addition is only refused if it's the first item, and is better than itself.
pub fn add_without_refusal(
  edit tally: Tally<Int>,
  item: Int,
  better: Set<(Int, Int)>,
  gaps: Set<Int>,
) -> Report {
  proved require tally.items.size > 0 or not better.has((item, item))

  claim never panics

  tally.add(item, (a, b) => look_up(better, a, b), a => gaps.has(a))
}

// A tally's standings are the very value that a scan returns, so no question can tell them apart.
pub fn tally_beside_a_scan(
  items: [Int],
  history_size: Size?,
  better: Set<(Int, Int)>,
  gaps: Set<Int>,
  ties: Ties,
) -> (Standings, Standings) {
  require (history_size else 0) <= items.size

  claim if is_strict_weak_order(items, (a, b) => better.has((a, b))) {
    identical(result.0, result.1)
  }

  live = tally_by_any_comparison(items, history_size, better, gaps, ties).standings
  scanned = beats.scan(items, (a, b) => look_up(better, a, b), ties, a => gaps.has(a))
  proof if is_strict_weak_order(items, (a, b) => better.has((a, b))) {
    beats.only_one_is_right(
      live,
      scanned,
      items,
      (a, b) => better.has((a, b)),
      ties,
      a => gaps.has(a),
    )
  }

  (live, scanned)
}

// Over a whole feed, a reign is reported as ended by its item's later neighbor and by nothing else,
// even if the comparison isn't a valid order.
pub fn report_on_a_feed(
  edit tally: Tally<Int>,
  feed: [Int],
  better: Set<(Int, Int)>,
  gaps: Set<Int>,
) -> List<Report> {
  claim result.size == feed.size
  claim every turn, report in result {
    report.at == (old tally).items.size + turn
      and tally.standings.are_ended_by(report.reigns_ended, report.at)
  }

  var reports = List<Report>()
  for done, item in feed {
    invariant reports.size == done and tally.items.size == (old tally).items.size + done

    // An addition never makes an earlier report untrue.
    invariant every turn, report in reports {
      report.at == (old tally).items.size + turn
        and tally.standings.are_ended_by(report.reigns_ended, report.at)
    }

    reports.push(tally.add(item, (a, b) => look_up(better, a, b), a => gaps.has(a)))
  }

  reports
}

// "This price has just topped that one" is never a lie, old news or left unsaid. Like
// warmest_since, this uses none of the package's definitions.
pub fn just_topped(prices: [Int], price: Int) -> List<Size> {
  claim every day in result {
    day < prices.size
      and prices[day] < price
      and every later in day + 1..prices.size { prices[later] <= prices[day] }
  }

  claim every day in 0..prices.size {
    result.has(day)
      or prices[day] >= price
      or any later in day + 1..prices.size { prices[later] > prices[day] }
  }

  var tally = Tally.of(prices, beats.greater, :ties_ignored)
  tally.add(price, beats.greater).reigns_ended
}

// Weighting each item by stretches_led gives the same total as asking every stretch for its leader,
// whatever the items are worth. So no stretch is counted twice, left out or given to another item.
pub proof fn weighting_adds_up_the_leaders(standings: Standings, worth: [Int]) {
  require worth.size == standings.size

  claim range_list(0, worth.size).sum(at => weighted(standings, worth, at))
    == range_list(0, worth.size).sum(start => leaders_from(standings, worth, start))

  sums_agree(standings, worth)
}

// The counts add up to the number of stretches that a list has.
pub proof fn counts_add_up(standings: Standings) {
  spec size = standings.size
  claim 2 * range_list(0, size).sum(at => standings.count_led(at)) == size * (size + 1)

  ones = range_list(0, size).map(_ => 1)
  sums_agree(standings, ones)
  sum_same(range_list(0, size), at => standings.count_led(at), at => weighted(standings, ones, at))
  stretches_before(standings, ones, size)
}

pub spec fn weighted(standings: Standings, worth: [Int], at: Int) -> Int {
  if 0 <= at < min(standings.size, worth.size) {
    worth[at] * standings.stretches_led(at)
  } else {
    0
  }
}

// The total worth of the leaders of all the stretches that begin here.
pub spec fn leaders_from(standings: Standings, worth: [Int], start: Int) -> Int {
  range_list(0, worth.size + 1).sum(end => leader_worth(standings, worth, start, end))
}

pub spec fn leader_worth(standings: Standings, worth: [Int], start: Int, end: Int) -> Int {
  if not (0 <= start < end <= standings.size and standings.size == worth.size) { return 0 }
  worth[standings.leader(Stretch { start, end })]
}

// Which of the two comparisons a series with gaps is scanned by.
pub type Goal = high | low

pub fn scan_with_gaps(readings: [Int?], goal: Goal, ties: Ties) -> Standings {
  claim never panics
  claim result.size == readings.size
  claim every at in 0..readings.size {
    beats.is_neighbor_before(readings, (a, b) => outranks(a, b, goal), ties, at, result.before(at))
      and beats.is_neighbor_after(
        readings,
        (a, b) => outranks(a, b, goal),
        ties,
        at,
        result.after(at),
      )
  }

  // A gap is never a record.
  claim every at, reading in readings { reading is not none or not result.is_record(at) }

  match goal {
    :high => beats.scan(readings, beats.greater_with_gaps, ties, beats.is_missing)
    :low => beats.scan(readings, beats.lesser_with_gaps, ties, beats.is_missing)
  }
}

// A real reading has the neighbors that it would have with the gaps taken out, and is a record
// exactly when it would be one. `rank` is its position once they're out.
pub fn scan_with_and_without_gaps(
  readings: [Int?],
  real: [Int],
  positions: [Size],
  rank: Size,
  goal: Goal,
  ties: Ties,
) -> (Standings, Standings) {
  proved require are_the_real_ones(readings, real, positions) and rank < real.size

  spec at = positions[rank]
  claim result.0.before(at) == result.1.before(rank).map(found => positions[found])
  claim result.0.after(at) == result.1.after(rank).map(found => positions[found])
  claim result.0.is_record(at) == result.1.is_record(rank)

  with_gaps = scan_with_gaps(readings, goal, ties)
  without = match goal {
    :high => beats.scan(real, beats.greater, ties)
    :low => beats.scan(real, beats.lesser, ties)
  }

  proof same_before(
    readings,
    real,
    positions,
    rank,
    goal,
    ties,
    with_gaps.before(at),
    without.before(rank),
  )
  proof same_after(
    readings,
    real,
    positions,
    rank,
    goal,
    ties,
    with_gaps.after(at),
    without.after(rank),
  )
  (with_gaps, without)
}

// A report never counts a day on which nothing was measured, as the record before or in a row.
pub fn report_with_gaps(history: [Int?], today: Int?, ties: Ties) -> Report {
  claim if today is none {
    result.records_in_a_row == 0 and result.record_before is none
  }

  claim if result.record_before is some(record) {
    record.at < history.size and history[record.at] is not none
  }

  claim every day, reading in history {
    if reading is none { result.records_in_a_row <= history.size - day }
  }

  var tally = Tally.of(history, beats.greater_with_gaps, ties, beats.is_missing)
  tally.add(today, beats.greater_with_gaps, beats.is_missing)
}

// A rolling high or low is never a gap if anything was measured, and is the earliest of the best.
pub fn leader_with_gaps(readings: [Int?], goal: Goal, ties: Ties, stretch: Stretch) -> Size {
  require stretch.start < stretch.end <= readings.size

  claim stretch.start <= result < stretch.end
  claim every at in stretch.start..stretch.end {
    if readings[at] is some(other) {
      readings[result] is some(best)
        and (if goal is :high { best >= other } else { best <= other })
        and (best != other or result <= at)
    }
  }

  match goal {
    :high => beats.scan(readings, beats.greater_with_gaps, ties, beats.is_missing).leader(stretch)
    :low => beats.scan(readings, beats.lesser_with_gaps, ties, beats.is_missing).leader(stretch)
  }
}

// Any real reading beats a gap, for highs and lows alike, and two gaps tie.
pub spec fn outranks(a: Int?, b: Int?, goal: Goal) -> Bool {
  match (a, b) {
    (some(reading), some(rival)) => if goal is :high { reading > rival } else { reading < rival }
    (some(_), none) => true
    (none, _) => false
  }
}

// `real` is the readings with the gaps taken out, and `positions` says where each of them was.
pub spec fn are_the_real_ones(readings: [Int?], real: [Int], positions: [Size]) -> Bool {
  real.size == positions.size
    and (every rank, at in positions { at < readings.size and readings[at] == real[rank] })
    and (every later in 0..positions.size {
      every rank in 0..later { positions[rank] < positions[later] }
    })
    and every at, reading in readings { reading is none or positions.has(at) }
}
