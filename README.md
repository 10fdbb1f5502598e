# beats
A Stet package that finds, for each item in a list, the nearest one on either side that beats it: "the warmest since March", or how long a price took to be topped. One pass also gives the records, the stretch that each item dominates, and the largest rectangle under a row of bars. A tally gives the same answers for items that arrive one at a time.

Add it to your project with `stet add PATH_TO_THIS_FOLDER local/beats`.

```stet
import local/beats { Bar, Stretch }

test "prices" {
  prices = beats.scan([30, 50, 20, 40, 50, 60], beats.greater, :ties_ignored)
  expect prices.before(3) == 1  // 40 was the highest since the first 50,
  expect prices.after(1) == 5  // and that wasn't topped until the 60,
  expect prices.after(5) is none  // which still stands.
  expect prices.reign(3) == Stretch { start: 2, end: 4 }
  expect prices.records() == [0, 1, 4, 5]
}

test "the largest block" {
  block = beats.largest_block([Bar { height: 9, width: 4 }, Bar { height: 6, width: 10 }])
  expect block?.area() == 84
}
```

demo/main.stet is a whole program that prints a weather report. Build it with `stet build demo/main.stet -o tmp/demo`, and run `tmp/demo`.

## Neighbors
`scan(items, is_better, ties, is_gap)` takes items of any type, and returns `Standings`.
- `is_better(a, b)` says whether a is strictly better than b. Pass `beats.greater`, `beats.lesser`, one of the two for [a series with gaps](#a-series-with-gaps), or your own, such as `(a, b) => beats.greater(a.high, b.high)`. It has to be an order that a sort would accept (a strict weak order), or the answers may be wrong.
  - `>=` and `<=` aren't such orders, and are refused: a scan panics if the first item is better than itself, even in a list of one. To make ties count, pass `:ties_count`. An empty list calls no comparison, and is never refused.
  - **No other invalid order is looked for.** One such is a plain `>` where there's a NaN, so `greater` and `lesser` panic on a NaN, even a lone one. One inside a tuple, a list or a record may pass, if the order is settled before it's reached, as in (2, NaN) against (1, 0.0).
- `ties` is `:ties_count` if an equal item beats another, and `:ties_ignored` if it doesn't.
- `is_gap(item)` says whether an item is a gap. Leave it out if there are none.

Items are named by their positions. A `Stretch` includes its `start` and not its `end`. A position outside the list, or an empty stretch, is a caller's mistake and panics.

| Method | What it returns |
|-|-|
| `before(at)`, `after(at)` | The nearest item on that side that beats this one, or none. |
| `reign(at)` | The stretch that it dominates, which is all that lies between those two. |
| `is_record(at)`, `records()` | Whether it isn't a gap and nothing earlier beats it, and all such items. Equaling a record sets one only if ties are ignored. |
| `record_streaks()` | The unbroken runs of records. |
| `unbeaten()` | The items that have no later neighbor, earliest first. |
| `leader(stretch)` | The item that a stretch is credited to: the earliest of its best, under either rule for ties. |
| `territory(at)` | The longest stretch that it leads. This differs from its reign only where there are ties. |
| `stretches_led(at)` | How many stretches it leads. Weight each item by this to add up the best of every stretch. |

`scan`, `records`, `record_streaks` and `unbeaten` take time in proportion to the list, `leader` at most in proportion to the logarithm of the list's length, and the rest constant time. Ten million Ints take about 0.1 to 0.3 s to scan, and the result holds 41 bytes an item. A million leaders take about 0.1 s even on a steady trend, so for a rolling high, ask for the leader of each window.

Between two real readings, the ready-made comparisons stop at the first difference, and so cost about what a plain `>` or `<` does. Beside gaps they have [one slow case](#a-series-with-gaps).

## A live feed
A `Tally` takes items one at a time, and reports what each one beat.

```stet file=live_feed.stet
import local/beats { Stretch, Tally }

fn main() {
  var tally = Tally.of([30, 50, 20], beats.greater, :ties_ignored)
  morning = tally.snapshot()

  for price in [40, 10, 60] {
    report = tally.add(price, beats.greater)
    for topped in report.reigns_ended { Console.print("{price} tops {tally.items[topped]}") }
    if report.record_before is some(record) { Console.print("a record, after {record.stood_for}") }

    last_three = Stretch { start: max(0, report.at - 2), end: report.at + 1 }
    Console.print("rolling high {tally.items[tally.standings.leader(last_three)]}")
  }

  Console.print("unbeaten now: {tally.standings.unbeaten()}, this morning: {morning.unbeaten()}")
}
```
```text file=live_feed.txt
40 tops 20
rolling high 50
rolling high 40
60 tops 50
60 tops 40
60 tops 10
a record, after 4
rolling high 60
unbeaten now: [5], this morning: [1, 2]
```

Start with `Tally<Int>.new(ties)`, for any type of item, or with `Tally.of(history, is_better, ties)`, which is the same as adding the history in order. **Give every `add` the same comparison.** Nothing checks that you do. A tally refuses `>=` as a scan does, when its first item arrives, and an empty one calls no comparison.

| In the `Report` that `add` returns | What it says |
|-|-|
| `at` | The new item's position. |
| `beaten_by` | The nearest earlier item that beats it. If there's none, it's a record or a gap. |
| `reigns_ended` | The items whose later neighbor it is, earliest first. If ties count, one may equal it. |
| `record_before` | The previous record's position `at`, and how many positions it `stood_for`. It's none for the first record, and for an item that isn't one. |
| `records_in_a_row` | How many records in a row end with it, which is 0 if it isn't one. |

`tally.standings` is the `Standings` of all the items so far, so ask it anything in the table further up, within the same bounds on time. Asking copies nothing, and never calls the comparison. `tally.snapshot()` is a copy of it that later additions don't change, and takes time in proportion to the items so far.

Adding n items takes time in proportion to n in all, though one addition may be slow. A million Ints take about 0.1 s, with a rolling high after each. A tally keeps every item, in `tally.items`, as well as the 41 bytes that a scan holds for each, and its lists keep spare room to grow.

A program that scans, tallies and asks within range can be released under `must terminate`, `must not panic` or `must only panic explicitly`, if its comparison meets the same line. It needn't check a position that the package gave it, so the feed above is released as it stands.

## A series with gaps
If a reading may be missing, make it optional, and compare with `greater_with_gaps` or `lesser_with_gaps`. They work in a scan, in a tally and inside your own comparison, as in `(a, b) => beats.lesser_with_gaps(a.low, b.low)`.

**Also say which items are gaps,** as the last argument of `scan`, `Tally.of` and every `add`. Pass `beats.is_missing` for optional readings, or your own test, such as `day => day.low is none`.

```stet
import local/beats { Stretch, Tally }

test "a station that skips days" {
  highs: List<F64?> = [18.0, none, 15.0, none, none, 17.0, 21.0]
  warmth = beats.scan(highs, beats.greater_with_gaps, :ties_count, beats.is_missing)
  expect warmth.before(5) == 0  // 17 was the warmest in five days, counting the gaps.
  expect warmth.reign(5) == Stretch { start: 1, end: 6 }
  expect warmth.records() == [0, 6]
  expect highs[warmth.leader(Stretch { start: 1, end: 5 })] == 15.0  // A four-day high.
}

data Day { date: Text, close: F64? }

fn closes_higher(a: Day, b: Day) -> Bool { beats.greater_with_gaps(a.close, b.close) }

fn is_holiday(day: Day) -> Bool { day.close is none }

test "a year that opens on a holiday" {
  history = [Day { date: "January 1", close: none }]
  var tally = Tally.of(history, closes_higher, :ties_count, is_holiday)
  report = tally.add(Day { date: "January 2", close: 100.0 }, closes_higher, is_holiday)
  expect report.record_before is none and report.records_in_a_row == 1
  expect tally.standings.records() == [1]
}
```

- A gap keeps its position, so it counts in the size, in a reign and in how long a record stood.
- Any real reading beats a gap, for highs and lows alike, and two gaps tie. So a real reading has the neighbors that it would have with the gaps taken out, and is a record exactly when it would be one.
- A stretch is led by the earliest of its best real readings. If it has none, it's led by its first gap.
- A gap is never a record. It's in no streak, its report has 0 records in a row, and it's nobody's record before.
- If you don't say which items are gaps, one that opens the series is taken for a record, since nothing before it beats it. If ties are ignored, so is every other gap before the first real reading. Saying so changes no neighbor, reign or leader.
- A trailing gap is listed as unbeaten, since nothing later beats it. For the highs 9, 5, gap, `unbeaten()` is 0, 1 and 2.
- Nothing looks for `>=` behind an opening gap. Only the first item is compared with itself, so a comparison of your own that says no for two gaps isn't refused there.
- A NaN isn't a gap. It panics, even beside a gap or alone.
- **A very large reading after a long run of gaps can be slow.** It's compared with each of those gaps, and is searched for a NaN each time, so the cost is its size times their number. A release skips that search if the reading's type has no floats. Otherwise check for NaNs once yourself, and settle gaps in your own comparison: `(a, b) => if a is some(x) and b is some(y) { x > y } else { a is not none }`.
- Use `greater` or `lesser` for readings that aren't optional. Stet may copy one to pass it as an optional, on every call, which is slow if it's large.

## The largest block
`largest_block(bars)` returns a `Block` with its `left` edge, `width`, `height`, `area()` and the stretch of `bars` that it spans, or none if the profile has no area. Of equally large blocks it picks the leftmost, and then the tallest.

Heights and widths are whole numbers from 0 up, so measure fractions in a smaller unit. A width is 1 unless you give it, and a bar of width 0 blocks nothing. A negative length panics. The call fails with `TooWide` if the widths add up to more than an Int holds.

## What's proved
The first two lists are proved for Int items, under both rules for ties, and for any comparison and `is_gap` that always give the same items the same answer. Other types of item run the same code.

If the comparison is a valid order:
- A neighbor beats its item, and nothing between them does. An item has no neighbor on a side exactly when nothing there beats it. Its reign is all that lies between its neighbors.
- The records are exactly the items that aren't gaps and that nothing earlier beats, in order, and the streaks are exactly their unbroken runs.
- A stretch's leader is the earliest of its best items.
- After every addition, a tally's standings are identical to those from a scan of all its items, whether or not it began with a history. So every question gets the same answer. A snapshot is identical to the standings when it's taken.

Even if the comparison isn't a valid order:
- Every stretch is credited to exactly one of its items. `leader` finds it in at most 6 log₂ n + 12 steps, where n is the list's length.
- `stretches_led` is exactly the number of stretches that an item leads, and those numbers add up to n(n + 1)/2. Weighting any values by them gives the same total as adding up the value of every stretch's leader.
- A scan of n items ends, and calls your comparison at most 3n times.
- A scan is refused exactly when its first item is better than itself, so a valid order never is. It panics only for that, or if your comparison or `is_gap` does.
- The unbeaten items are exactly those with no later neighbor, in order.
- An addition reports a reign as ended exactly when it's that item's later neighbor, earliest first. That stays true however many items follow, so none is missed or reported twice.
- The rest of a report agrees with the tally's standings: the position, the earlier neighbor, the record before and how long it stood, and the records in a row.
- Starting a tally and adding to it always end, and a tally of n items, counting its history, has called your comparison at most 3n times. It's refused exactly when its first item is better than itself, and panics only for that, or if your comparison or `is_gap` does.

For a scan of Int readings with gaps that's given `is_missing`, for highs and lows, and both rules for ties:
- Each real reading has the same neighbors as it would with the gaps taken out, named by their true positions, and is a record exactly when it would be one.
- A gap is never a record.
- A stretch with any real reading in it is led by the earliest of its best real readings.
- The scan never panics.

For any bars:
- The block is where it says it is, it fits, and no rectangle under any run of bars is larger. One that's equally large begins further right, or begins at the same edge and is no taller.
- Its `bars` include any of width 0 at either of its ends.
- There's no block only if no rectangle under the bars has any area, and `TooWide` is raised exactly when the total width doesn't fit. The call always ends, and never panics.

**Only tested:**
- Running times, since the proofs count only comparisons and `leader`'s steps. Scans, tallies, leaders and blocks are run on one or two million items, under time limits. The ready-made comparisons are run on one very large item after 200,000 or more small ones.
- A tally of readings with gaps. For Ints, it's checked against a scan of the real readings alone, on thousands of short series.
- That a ready-made comparison gives no answer that depends on a NaN. Every pair of lists of up to three floats, each 1, 2 or a NaN, is checked against a model.
- Readings with gaps that aren't Ints, such as floats. These have only a few examples of each type.
- That a comparison that changes its answers is still called at most 3n times, and each stretch still has a leader. Every sequence of answers that isn't refused is tried, on a scan of five items and a tally of four.
- That later additions don't change a snapshot.
- That an importer can be released under each `must` line. One that asks every question is, for four types of item.

Asking a question can't call your comparison, since `Standings` doesn't hold it. That needs no proof.

**Checked at run time:** that positions and stretches are in range, that a stretch given to `leader` isn't empty, that lengths aren't negative, that the first item of a scan or a tally isn't better than itself, and that the ready-made comparisons reach no NaN. Tests try each of those on both sides of its limit. Nothing else checks that your own comparison is a valid order.
