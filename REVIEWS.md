# Reviews

## 2027-01-07, of 4a22073
### Bugs, worst first
**1. A gap before the first real reading is called a record, which also spoils that reading's report.**
- Input: gap, gap, gap, 5, gap, 7, scanned or added to an empty tally, with `greater_with_gaps` and `:ties_ignored`.
- Right answer: the records are 3 and 5, each a streak of one. Every gap reports 0 records in a row, and the 5 reports 1, with no record before it. The ticket "Let a reading be missing" says, with no exception, "A gap isn't a record, since nothing was measured that day. It breaks a streak, and a tally reports 0 records in a row for it."
- What it did: the records are 0, 1, 2, 3 and 5, with a streak from 0 up to 4. The opening gaps report 1, 2 and 3 records in a row. The 5, which is the first thing ever measured, reports 4 in a row, and a record before it at 2.
- With `:ties_count`, the records are 0, 3 and 5, and the 5 breaks a record at 0 that stood for 3. Lows have the same fault, and a series of nothing but gaps has records.
- This is known: it's the open question in NOTES.md, whose rule 4 clashes with the ticket here, and README.md warns of it. It's listed as a bug because any year of prices that opens on a holiday meets it, and README.md's filter mends only `records()`, and not the streaks or the reports. The right answer above needs an exception to rule 4.

**2. The ready-made comparisons can take quadratic time on items that hold just one float.**
- Input: with `data Order { total: F64, products: List<Text> }` and `Order is Ordered`, scan n orders of 9.5 with one product each, and then one order of 99.5 with n products, with `greater` and `:ties_count`.
- Right answer: the records 0 and n, in milliseconds. Rule 6 says that a scan's time grows only in proportion to the list. README.md's one exception, which the owner accepted, is for lists of floats, and these items have none. A plain `>` takes 13 ms for n = 300,000, and so does `greater` on the totals.
- What it did: it gave the right records, after 4.6 s for n = 50,000, 17 s for 100,000 and **188 s for 300,000**.
- Items of type `(F64, List<Text>)` are as slow, under `greater_with_gaps` and in a tally too. A `List<Text>` alone is quick, and so is a float beside a Text or a `List<Int>`. It takes one very large item, so few users will meet it.

### For the owner to decide
Each of these follows the written rules, and could still mislead a user.
- **Should a gap be listed as unbeaten?** For the highs 9, 5, gap, `unbeaten()` is 0, 1 and 2, so a list of prices that still stand includes a day with no price.
- **Should `>=` be refused when a series opens with a gap?** Take a comparison of your own that says no for two gaps, and uses `>=` on readings. Under it, gap, 5, 5, 5 with `:ties_count` isn't refused, and all three 5s are records. Only the first item is compared with itself.
- **Should a tally notice a changed comparison?** Start from 5, 3 with `greater`, and add 4 with `lesser`. It reports that the 3 beats the 4, with no warning.
- **Is the warning about a NaN under a plain `>` enough?** With ties ignored, 5.0, NaN, 3.0 makes the 3.0 a record.

### What was tried, with no other fault
- 20,000 generated series of up to 400 floats with gaps, against a plain search: many ties, hills, valleys, both zeros and both infinities. Each was scanned and tallied, for highs and lows and both rules for ties, with the tally's history cut at a random place. That compared neighbors, reigns, records, streaks, unbeaten items, reports, `stretches_led` and every stretch's leader.
- 300,000 profiles against a plain search, with lengths of 0 and up to the largest Int, and `TooWide`.
- Ten million readings with gaps, in six shapes. A scan, a million leaders, and a tally with a rolling high each took under 0.6 s.
- One very large item among small ones, for 13 types of item, and a NaN inside a list, an array, a Box, a Frozen and a record.
- A new project that adds the package: README.md's examples, a release that scans `F64` and `F64?`, and a proof under `must not panic` and `must terminate`. The demo too.

## 2027-01-08, of 56869f4
This looked where the review above didn't. The code is the same, so that one's bugs and questions stand.

### One new bug
**A program under `must terminate` or `must not panic` can't be released if it both adds to a tally and asks for a leader.**
- Input: `stet release` in a new project that has added the package, with this as its src/main.stet:
  ```stet
  import local/beats { Stretch, Tally }

  must terminate

  fn main() -> u8 {
    var tally = Tally<Int>.new(:ties_count)
    _ = tally.add(5, beats.greater)
    if tally.standings.leader(Stretch { start: 0, end: 1 }) == 0 { 0 } else { 1 }
  }
  ```
- Right answer: it's released. README.md says that a tally can be asked anything that a scan can, and that `leader`'s steps are proved to be bounded. It doesn't name those two lines, but test/no_panics.stet says that such a program can tally, and a rolling high is the main thing to ask of one.
- What it did: the release fails at beats.stet:421, with "Can't prove that this loop ends. This is in package `local/beats`. Its author needs to fix it." Under `must not panic`, it fails with "`leader` may panic", for beats.stet:427.
- One `add` also gets the leader of a snapshot refused, and even that of an unrelated scan. Putting `claim terminates` on the caller doesn't help.
- With no `add`, the leader of a scan or of `Tally.of` is released under both lines. With an `add`, so is every other question. With neither line, the program above is released and is right, so nobody gets a wrong answer.

### For the owner to decide
- **Should README.md's live feed work under `must only panic explicitly`?** A release rejects it in four places, such as `tally.items[topped]`, since it can't tell that a report's positions are in range. A caller can get around that with `get(topped) else panic(…)`, and by taking the window from `standings.size`. A scan's positions need no such help.
- **Does it matter that the slow comparison, bug 2 above, needs no float in a development build?** Scan 100,000 lists of one Text, and then a greater list of 100,000, with `greater` and `:ties_count`. Under `stet run` that takes 23 s, and a plain `>` takes 4 ms. In a release `greater` takes 4 ms too.

### What was tried, with no other fault
- 16 types of item, with 1,000 short series each, against a plain search on known ranks, for neighbors and every stretch's leader. They included the ends of u64 and i128, `()`, texts with NULs and emoji, and -0.0 inside tuples and lists. Each had highs, lows, gaps and both rules for ties.
- In those series, a snapshot after every addition, checked once the tally was full, and copies of the tally that were given other items.
- Eight tasks adding to one shared tally, with their reports checked against a scan.
- Eleven ways to hold and ask a tally, such as in a Map or a field, through `?.`, or fed from its own items. None became quadratic.
- `largest_block` on ten million bars in five shapes, each under 0.3 s, and a million leaders on each of five hills with uneven dips, each under 0.02 s. A scan's memory measured 40 bytes an item.
- The project's tests as JavaScript, as Wasm and optimized, though the last two leave out the tests of refusals. `stet prove deps` in an importer, and importers' releases under both `must` lines that use Texts, floats, records and blocks.
