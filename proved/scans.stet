// What's proved of a scan.

part of proved

// This stands for every scan, so it also has scan's own claims proved for every comparison.
pub fn scan_by_any_comparison(items: [Int], judge: Judge, ties: Ties) -> Standings {
  claim never panics except [beats.refuse_unless_strict]
  claim terminates

  // It gives no answer if the first item is better than itself.
  claim items.size == 0 or not judge.is_better(items[0], items[0])

  // scan's own bound counts the calls of its helper. No call of the comparison goes around that.
  claim Judge.is_better.calls.size == beats.compare.calls.size
  claim if succeeds { Judge.is_better.calls.size <= 3 * items.size }

  beats.scan(items, (a, b) => judge.is_better(a, b), ties, a => judge.is_gap(a))
}

// A scan is only refused if its first item is better than itself, so a valid order never is.
pub fn scan_without_refusal(items: [Int], judge: Judge, ties: Ties) -> Standings {
  proved require items.size == 0
    or not judge.is_better(items[0], items[0])
    or is_strict_weak_order(items, (a, b) => judge.is_better(a, b))

  claim never panics

  scan_by_any_comparison(items, judge, ties)
}

// Someone who writes >= is never given standings, unless there are no items to be wrong about.
pub fn scan_by_at_least(items: [Int], ties: Ties) -> Standings {
  claim items.size == 0

  beats.scan(items, (a, b) => a >= b, ties)
}

// A stretch is credited to the earliest of its best items.
pub fn leader_by_any_comparison(items: [Int], judge: Judge, ties: Ties, stretch: Stretch) -> Size {
  require stretch.start < stretch.end <= items.size

  claim if is_strict_weak_order(items, (a, b) => judge.is_better(a, b)) {
    beats.is_first_best(items, (a, b) => judge.is_better(a, b), result, stretch)
  }

  scan_by_any_comparison(items, judge, ties).leader(stretch)
}

// "The warmest since" is never a lie. This uses none of the package's definitions, so it would
// catch a slip in those, or in `greater`.
pub fn warmest_since(highs: [Int], today: Size) -> Size? {
  require today < highs.size

  claim if result is some(day) { day < today and highs[day] >= highs[today] }
  claim every day in (result else -1) + 1..today { highs[day] < highs[today] }

  beats.scan(highs, beats.greater, :ties_count).before(today)
}

// The same for the other side, the other comparison and the other rule for ties.
pub fn next_cheaper(prices: [Int], today: Size) -> Size? {
  require today < prices.size

  claim if result is some(day) { today < day < prices.size and prices[day] < prices[today] }
  claim every day in today + 1..(result else prices.size) { prices[day] >= prices[today] }

  beats.scan(prices, beats.lesser, :ties_ignored).after(today)
}
