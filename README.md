# beats
A Stet package that finds, for each item in a list, the nearest one on either side that beats it: "the warmest since March", or how long a price took to be topped. One pass also gives the records, the stretch that each item dominates, and the largest rectangle under a row of bars.

Add it to your project with `stet add PATH_TO_THIS_FOLDER local/beats`.

```stet
import local/beats { Bar, Stretch }

test "prices" {
  prices = beats.scan([30, 50, 20, 40, 50, 60], beats.greater, :ties_ignored)
  expect prices.before(3) == 1  // 40 was the highest since the first 50,
  expect prices.after(1) == 5  // and that wasn't topped until the 60,
  expect prices.after(5) is none  // which still stands.
  expect prices.reign(3) == Stretch { start: 2, end: 4 }
  expect prices.records() == [0, 1, 4, 5]
}

test "the largest block" {
  block = beats.largest_block([Bar { height: 9, width: 4 }, Bar { height: 6, width: 10 }])
  expect block?.area() == 84
}
```

demo/main.stet is a whole program that prints a weather report. Build it with `stet build demo/main.stet -o tmp/demo`, and run `tmp/demo`.

## Neighbors
`scan(items, is_better, ties)` takes items of any type, and returns `Standings`.
- `is_better(a, b)` says whether a is strictly better than b. Pass `beats.greater`, `beats.lesser` or your own, such as `(a, b) => beats.greater(a.high, b.high)`. It has to be an order that a sort would accept (a strict weak order), or the answers may be wrong.
  - `>=` and `<=` aren't such orders, and are refused: a scan panics if the first item is better than itself, even in a list of one. To make ties count, pass `:ties_count`. An empty list calls no comparison, and is never refused.
  - **No other invalid order is looked for.** One such is a plain `>` where there's a NaN, so `greater` and `lesser` panic on a NaN, even a lone one.
- `ties` is `:ties_count` if an equal item beats another, and `:ties_ignored` if it doesn't.

Items are named by their positions. A `Stretch` includes its `start` and not its `end`. A position outside the list, or an empty stretch, is a caller's mistake and panics.

| Method | What it returns |
|-|-|
| `before(at)`, `after(at)` | The nearest item on that side that beats this one, or none. |
| `reign(at)` | The stretch that it dominates, which is all that lies between those two. |
| `is_record(at)`, `records()` | Whether nothing earlier beats it, and all such items. Equaling a record sets one only if ties are ignored. |
| `record_streaks()` | The unbroken runs of records. |
| `unbeaten()` | The items that have no later neighbor, earliest first. |
| `leader(stretch)` | The item that a stretch is credited to: the earliest of its best, under either rule for ties. |
| `territory(at)` | The longest stretch that it leads. This differs from its reign only where there are ties. |
| `stretches_led(at)` | How many stretches it leads. Weight each item by this to add up the best of every stretch. |

`scan`, `records`, `record_streaks` and `unbeaten` take time in proportion to the list, `leader` at most in proportion to the logarithm of the list's length, and the rest constant time. Ten million Ints take about 0.1 to 0.3 s to scan, and the result holds 40 bytes an item. A million leaders take about 0.1 s even on a steady trend, so for a rolling high, ask for the leader of each window.

One thing can still take quadratic time. `greater` and `lesser` look through every float in both items on each call, in case one is a NaN. If your items are lists of floats, and a few are far longer than the rest, check for NaNs once yourself, and compare with a plain `>` or `<`.

## The largest block
`largest_block(bars)` returns a `Block` with its `left` edge, `width`, `height`, `area()` and the stretch of `bars` that it spans, or none if the profile has no area. Of equally large blocks it picks the leftmost, and then the tallest.

Heights and widths are whole numbers from 0 up, so measure fractions in a smaller unit. A width is 1 unless you give it, and a bar of width 0 blocks nothing. A negative length panics. The call fails with `TooWide` if the widths add up to more than an Int holds.

## What's proved
For any valid order, and both rules for ties:
- A neighbor beats its item, and nothing between them does. An item has no neighbor on a side exactly when nothing there beats it. Its reign is all that lies between its neighbors.
- The records are exactly the items that nothing earlier beats, in order, and the streaks are exactly their unbroken runs.
- A stretch's leader is the earliest of its best items.

Even if the comparison isn't a valid order:
- Every stretch is credited to exactly one of its items. `leader` finds it in at most 6 log₂ n + 12 steps, where n is the list's length, and a step is one move inward from each end of the stretch.
- `stretches_led` is exactly the number of stretches that an item leads, and those numbers add up to n(n + 1)/2. Weighting any values by them gives the same total as adding up the value of every stretch's leader.
- A scan of n items ends, and calls your comparison at most 3n times.
- A scan is refused exactly when its first item is better than itself, so a valid order never is. It panics only for that, or if your comparison does.

Those proofs are checked for Int items under an arbitrary table of which beats which, standing in for any comparison that always gives a pair the same answer.

For any bars:
- The block is where it says it is, it fits, and no rectangle under any run of bars is larger. One that's equally large begins further right, or begins at the same edge and is no taller.
- Its `bars` include any of width 0 at either of its ends.
- There's no block only if no rectangle under the bars has any area, and `TooWide` is raised exactly when the total width doesn't fit. The call always ends, and never panics.

**Only tested:** the running times, by making each call on two million Ints or bars, and about a million calls of `leader` on each of three trends, under time limits. The proofs count only a scan's comparisons and `leader`'s steps. A comparison that changes its answers is tried in every way on five items, and unless it's refused, still gets at most 3n calls and a leader for each stretch.

**Checked at run time:** that positions and stretches are in range, that a stretch given to `leader` isn't empty, that lengths aren't negative, that a scan's first item isn't better than itself, and that `greater` and `lesser` get no NaN. Tests try each of those on both sides of its limit. Nothing else checks that your own comparison is a valid order.
