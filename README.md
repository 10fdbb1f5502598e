# beats
This Stet package finds, for each item in a list, the nearest one on either side that beats it. Use it to say that today was "the warmest since March", or how long a price took to be topped. It also finds the records, the best item of any stretch, and the largest rectangle under a row of bars. The items can come all at once or one at a time.

## A first program
Starting in this package's folder, make a project beside it, and add the package to that:

```sh
beats=$PWD
cd ..
stet new weather tool empty
cd weather
stet add "$beats" local/beats
```

Replace the new project's src/main.stet with this:

```stet file=weather.stet
import local/beats

fn main() {
  days = ["Monday", "Tuesday", "Wednesday", "Thursday", "Friday"]
  highs = [18, 24, 17, 21, 25]
  warmth = beats.scan(highs, beats.greater, :ties_count)
  for at, day in days {
    if warmth.before(at) is some(earlier) {
      Console.print("{day} was the warmest since {days[earlier]}.")
    } else {
      Console.print("{day} set a record.")
    }

    if warmth.after(at) is some(later) { Console.print("  It stood until {days[later]}.") }
  }
}
```

Then `stet run` prints:

```text file=weather.txt
Monday set a record.
  It stood until Tuesday.
Tuesday set a record.
  It stood until Friday.
Wednesday was the warmest since Tuesday.
  It stood until Thursday.
Thursday was the warmest since Tuesday.
  It stood until Friday.
Friday set a record.
```

`before` gives the position of the nearest earlier item that beats this one, and `after` gives that of the nearest later one. Those two are the item's *neighbors*.

Each example below is a whole program too, and runs in the same way. For a longer one, run `stet run demo/main.stet` in this package's folder.

## Scanning a list
`scan(items, is_better, ties, is_gap)` takes items of any type, and returns their `Standings`.
- `is_better(a, b)` says whether a is strictly better than b. Pass `beats.greater` for highs, `beats.lesser` for lows, or [your own comparison](#your-own-comparison), such as `(a, b) => beats.greater(a.high, b.high)`.
- `ties` is `:ties_count` if an equal item beats another, and `:ties_ignored` if it doesn't.
- `is_gap(item)` says whether an item is [a missing reading](#a-series-with-gaps), or *gap*. Leave it out if there are none.

The standings name items by their positions, which count from 0. A `Stretch` is a run of positions, which includes its `start` and not its `end`.

| Method | What it returns |
|-|-|
| `before(at)`, `after(at)` | The nearest item on that side that beats this one, or none. |
| `reign(at)` | The stretch that it dominates, which is all that lies between those two. |
| `is_record(at)`, `records()` | Whether it isn't a gap and nothing earlier beats it, and all such items. Equaling a record sets one only if ties are ignored. |
| `record_streaks()` | The unbroken runs of records. |
| `unbeaten()` | The items that have no later neighbor, earliest first. |
| `leader(stretch)` | The item that a stretch is credited to: the earliest of its best, under either rule for ties. |
| `territory(at)` | The longest stretch that it leads. This differs from its reign only where there are ties. |
| `stretches_led(at)` | How many stretches it leads. Weight each item by this to add up the best of every stretch. |

For a rolling high, ask for the leader of each window.

## A live feed
A `Tally` takes items one at a time, and reports what each one beat.

```stet file=live_feed.stet
import local/beats { Stretch, Tally }

fn main() {
  var tally = Tally.of([30, 50, 20], beats.greater, :ties_ignored)
  morning = tally.snapshot()

  for price in [40, 10, 60] {
    report = tally.add(price, beats.greater)
    for topped in report.reigns_ended { Console.print("{price} tops {tally.items[topped]}") }
    if report.record_before is some(record) { Console.print("a record, after {record.stood_for}") }

    last_three = Stretch { start: max(0, report.at - 2), end: report.at + 1 }
    Console.print("rolling high {tally.items[tally.standings.leader(last_three)]}")
  }

  Console.print("unbeaten now: {tally.standings.unbeaten()}, this morning: {morning.unbeaten()}")
}
```

It prints:

```text file=live_feed.txt
40 tops 20
rolling high 50
rolling high 40
60 tops 50
60 tops 40
60 tops 10
a record, after 4
rolling high 60
unbeaten now: [5], this morning: [1, 2]
```

Start with `Tally<Int>.new(ties)`, for any type of item, or with `Tally.of(history, is_better, ties)`. That's the same as adding the history in order, without the reports, so later reports reach back into it. **Give every `add` the same comparison.**

| In the `Report` that `add` returns | What it says |
|-|-|
| `at` | The new item's position. |
| `beaten_by` | The nearest earlier item that beats it. If there's none, it's a record or a gap. |
| `reigns_ended` | The items whose later neighbor it is, earliest first. If ties count, one may equal it. |
| `record_before` | The previous record's position `at`, and how many positions it `stood_for`. It's none for the first record, and for an item that isn't one. |
| `records_in_a_row` | How many records in a row end with it, which is 0 if it isn't one. |

`tally.standings` is the `Standings` of all the items so far, so you can ask it anything that you'd ask of a scan. Asking copies nothing, and never calls the comparison. `tally.snapshot()` is a copy of the standings that later additions don't change, and `tally.items` holds the items.

## A series with gaps
If a reading may be missing, make it optional, and do two things:
- Compare with `greater_with_gaps` or `lesser_with_gaps`. They work in a scan, in a tally and inside your own comparison.
- Say which items are gaps, as the last argument of `scan`, `Tally.of` and every `add`. Pass `beats.is_missing` for optional readings, or your own test.

```stet file=gaps.stet
import local/beats { Tally }

data Day { date: Text, close: F64? }

fn closes_higher(a: Day, b: Day) -> Bool { beats.greater_with_gaps(a.close, b.close) }

fn is_holiday(day: Day) -> Bool { day.close is none }

fn main() {
  // This weather station skips some days.
  highs: List<F64?> = [18.0, none, 15.0, none, none, 17.0, 21.0]
  warmth = beats.scan(highs, beats.greater_with_gaps, :ties_count, beats.is_missing)
  Console.print("The records are at {warmth.records()}.")
  if warmth.before(5) is some(day) { Console.print("17 was the warmest in {5 - day} days.") }

  // This year of prices opens on a holiday.
  history = [Day { date: "January 1", close: none }]
  var tally = Tally.of(history, closes_higher, :ties_count, is_holiday)
  report = tally.add(Day { date: "January 2", close: 100.0 }, closes_higher, is_holiday)
  Console.print("January 2 makes {report.records_in_a_row} record in a row.")
}
```

It prints:

```text file=gaps.txt
The records are at [0, 6].
17 was the warmest in 5 days.
January 2 makes 1 record in a row.
```

These are the rules for gaps:
- A gap keeps its position, so it counts in the size, in a reign and in how long a record stood.
- Any real reading beats a gap, for highs and lows alike, and two gaps tie. So a real reading has the neighbors that it would have with the gaps taken out, and is a record exactly when it would be one.
- A stretch is led by the earliest of its best real readings. If it has none, it's led by its first gap.
- A gap is never a record. It's in no streak, its report has 0 records in a row, and it's nobody's record before.

## The largest block
`largest_block(bars)` finds the largest rectangle that fits under bars that stand side by side.

```stet file=sign.stet
import local/beats { Bar }

fn main() {
  buildings = [Bar { height: 9, width: 4 }, Bar { height: 6, width: 10 }]
  if beats.largest_block(buildings) is some(sign) {
    Console.print("The largest sign is {sign.width} by {sign.height}, and covers {sign.area()}.")
  }
}
```

It prints:

```text file=sign.txt
The largest sign is 14 by 6, and covers 84.
```

The `Block` has its `left` edge, `width`, `height`, `area()` and the stretch of `bars` that it spans. There's none if the bars have no area. Of equally large blocks you get the leftmost, and then the tallest.

Heights and widths are whole numbers from 0 up, so measure fractions in a smaller unit. A width is 1 unless you give it, and a bar of width 0 blocks nothing.

## Limits
### Positions and lengths
- A position outside the list, an empty stretch or a negative length is a caller's mistake, and panics.
- `largest_block` fails with `TooWide` if the widths add up to more than an Int holds.
- A program that scans, tallies and asks within range can be released under `must terminate`, `must not panic` or `must only panic explicitly`, if its comparison meets the same line. It needn't check a position that the package gave it, so the live feed above is released as it stands.

### Your own comparison
- It has to be a *valid order*, which is one that a sort would accept (a strict weak order). Otherwise the answers may be wrong.
- `>=` and `<=` aren't valid, and are refused: a scan panics if the first item is better than itself, even in a list of one, and a tally does when its first item arrives. To make ties count, pass `:ties_count`. An empty list or tally calls no comparison, and is never refused.
- **No other invalid order is looked for.** Only the first item is compared with itself. So if a gap opens the series, and your comparison says no for two gaps, even a `>=` between real readings isn't refused.
- Nothing checks that every `add` is given the same comparison.

### NaNs
- A plain `>` isn't a valid order where there's a NaN. So the ready-made comparisons panic on a NaN, even a lone one.
- A NaN inside a tuple, a list or a record passes only if the order of two real readings is settled before it's reached, as in (2, NaN) against (1, 0.0).
- A NaN isn't a gap. It panics, even beside a gap.

### Gaps at either end
- If you don't say which items are gaps, one that opens the series is taken for a record, since nothing before it beats it. If ties are ignored, so is every other gap before the first real reading. Saying which they are changes no neighbor, reign or leader.
- A trailing gap is listed as unbeaten, since nothing later beats it. For the highs 9, 5, gap, `unbeaten()` is 0, 1 and 2.

### Time and memory
- `scan`, `records`, `record_streaks`, `unbeaten` and `snapshot` take time in proportion to the number of items. Ten million Ints take about 0.1 to 0.3 s to scan.
- `leader` takes time at most in proportion to the logarithm of that number, and a million leaders take about 0.1 s even on a steady trend. The other questions take constant time. A tally's standings have the same bounds.
- Adding n items takes time in proportion to n in all, though one addition may be slow. A million Ints take about 0.1 s, with a rolling high after each.
- Standings hold 41 bytes an item. A tally keeps every item as well, and its lists keep spare room to grow.
- Between two real readings, the ready-made comparisons stop at the first difference, and so cost about what a plain `>` or `<` does.

The comparisons with gaps have two slow cases:
- **A very large reading after a long run of gaps** is compared with each of those gaps, and is searched for a NaN each time, so the cost is its size times their number. A release skips that search if the reading's type has no floats. Otherwise check for NaNs once yourself, and settle gaps in your own comparison: `(a, b) => if a is some(x) and b is some(y) { x > y } else { a is not none }`.
- **A large reading that isn't optional** may be copied on every call, to pass it as an optional. Use `greater` or `lesser` for readings that aren't optional.

## What's proved
The compiler proves the promises in this section. Beside each is the function whose claims state it. `stet prove --thorough` checks them all.

### Under a valid order
This table and the next are proved for Int items, under both rules for ties, and for any comparison and `is_gap` that always give the same items the same answer. Other types of item run the same code.

| Promise | Where it's claimed |
|-|-|
| A neighbor beats its item, and nothing between them does. An item has no neighbor on a side exactly when nothing there beats it. | `scan` in beats.stet |
| An item's reign is all that lies between its neighbors. | `reign` in beats.stet |
| The records are exactly the items that aren't gaps and that nothing earlier beats, in order. | `scan` and `records` in beats.stet |
| The streaks are exactly the unbroken runs of records. | `record_streaks` in beats.stet |
| A stretch's leader is the earliest of its best items. | `leader_by_any_comparison` in proved/scans.stet |
| After every addition, a tally's standings are identical to those from a scan of all its items, whether or not it began with a history. | `tally_beside_a_scan` in proved/tallies.stet |
| A snapshot is identical to the standings when it's taken. | `snapshot` in tally.stet |

### Even if the order isn't valid
| Promise | Where it's claimed |
|-|-|
| A scan of n items ends, and calls your comparison at most 3n times. | `scan_by_any_comparison` in proved/scans.stet |
| A scan is refused exactly when its first item is better than itself, so a valid order never is. It panics only for that, or if your comparison or `is_gap` does. | `scan_by_any_comparison` and `scan_without_refusal` in proved/scans.stet |
| The unbeaten items are exactly those with no later neighbor, in order. | `unbeaten` in beats.stet |
| Every stretch is credited to exactly one of its items. In a list of n, `leader` finds it in at most 6 log₂ n + 12 steps. | `leader` in beats.stet |
| `stretches_led` is exactly the number of stretches that an item leads. | `stretches_led` in beats.stet |
| Those numbers add up to n(n + 1)/2. | `counts_add_up` in proved/weighting.stet |
| Weighting any values by them gives the same total as adding up the value of every stretch's leader. | `weighting_adds_up_the_leaders` in proved/weighting.stet |
| Starting a tally and adding to it always end. A tally of n items, counting its history, has called your comparison at most 3n times. | `tally_by_any_comparison` in proved/tallies.stet |
| A tally is refused exactly when its first item is better than itself. It panics only for that, or if your comparison or `is_gap` does. | `tally_by_any_comparison`, `start_without_refusal` and `add_without_refusal` in proved/tallies.stet |
| An addition reports a reign as ended exactly when it's that item's later neighbor, earliest first. However many items follow, none is missed or reported twice. | `report_on_a_feed` in proved/tallies.stet |
| A report's position, earlier neighbor, record before and records in a row agree with the tally's standings. | `add` in tally.stet |

### With gaps
These are proved for a scan of Int readings that's given `is_missing` and either of the comparisons with gaps, under both rules for ties.

| Promise | Where it's claimed, in proved/gaps.stet |
|-|-|
| Each real reading has the same neighbors as it would with the gaps taken out, named by their true positions, and is a record exactly when it would be one. | `scan_with_and_without_gaps` |
| A gap is never a record, and the scan never panics. | `scan_with_gaps` |
| A stretch with any real reading in it is led by the earliest of its best real readings. | `leader_with_gaps` |

### For any bars
These are all claimed on `largest_block` in blocks.stet.
- The block is where it says it is, it fits, and no rectangle under any run of bars is larger. One that's equally large begins further right, or begins at the same edge and is no taller.
- Its `bars` include any of width 0 at either of its ends.
- There's no block only if no rectangle under the bars has any area, and `TooWide` is raised exactly when the total width doesn't fit.
- The call always ends, and never panics.

## What's only tested
`stet test --thorough --scripts` runs the tests. Nothing proves these:
- **Running times.** The proofs count only comparisons and `leader`'s steps. Scans, tallies, leaders and blocks are run on one or two million items, under time limits. The ready-made comparisons are run on one very large item after 200,000 or more small ones.
- **A tally of readings with gaps.** For Ints, it's checked against a scan of the real readings alone, on thousands of short series.
- **Readings with gaps that aren't Ints,** such as floats. These have only a few examples of each type.
- **A ready-made comparison gives no answer that depends on a NaN.** Every pair of lists of up to three floats, each 1, 2 or a NaN, is checked against a model.
- **A comparison that changes its answers** is still called at most 3n times, and each stretch still has a leader. Every sequence of answers that isn't refused is tried, on a scan of five items and a tally of four.
- **Later additions don't change a snapshot.**
- **An importer can be released under each `must` line.** One that asks every question is, for four types of item. This page's programs are released too, and have to print what it shows.

Some things are checked at run time instead: that positions and stretches are in range, that a stretch given to `leader` isn't empty, that lengths aren't negative, that the first item of a scan or a tally isn't better than itself, and that the ready-made comparisons reach no NaN. Tests try each of those on both sides of its limit.

Asking a question can't call your comparison, since `Standings` doesn't hold it. That needs no proof.
