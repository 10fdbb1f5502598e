// This file is only here for its proofs, and the package's users can't import it.
import ./beats { Standings, Stretch, Ties }

// A generic function is only proved for the comparisons that it's given. This one stands for all of
// them, valid or not: the items are labels, and `better` lists the pairs in which the first wins.
pub fn scan_by_any_comparison(items: [Int], better: Set<(Int, Int)>, ties: Ties) -> Standings {
  beats.scan(items, (a, b) => better.has((a, b)), ties)
}

// A stretch is credited to the earliest of its best items.
pub fn leader_by_any_comparison(
  items: [Int],
  better: Set<(Int, Int)>,
  ties: Ties,
  stretch: Stretch,
) -> Size {
  require stretch.start < stretch.end <= items.size

  claim if is_strict_weak_order(items, (a, b) => better.has((a, b))) {
    beats.is_first_best(items, (a, b) => better.has((a, b)), result, stretch)
  }

  scan_by_any_comparison(items, better, ties).leader(stretch)
}

// "The warmest since" is never a lie. This uses none of the package's definitions, so it would
// catch a slip in those, or in `greater`.
pub fn warmest_since(highs: [Int], today: Size) -> Size? {
  require today < highs.size

  claim if result is some(day) { day < today and highs[day] >= highs[today] }
  claim every day in (result else -1) + 1..today { highs[day] < highs[today] }

  beats.scan(highs, beats.greater, :ties_count).before(today)
}

// The same for the other side, the other comparison and the other rule for ties.
pub fn next_cheaper(prices: [Int], today: Size) -> Size? {
  require today < prices.size

  claim if result is some(day) { today < day < prices.size and prices[day] < prices[today] }
  claim every day in today + 1..(result else prices.size) { prices[day] >= prices[today] }

  beats.scan(prices, beats.lesser, :ties_ignored).after(today)
}
