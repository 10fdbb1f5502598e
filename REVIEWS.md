# Reviews

## 2027-01-07, of 4a22073
### Bugs, worst first
**1. A gap before the first real reading is called a record, which also spoils that reading's report.**
- Input: gap, gap, gap, 5, gap, 7, scanned or added to an empty tally, with `greater_with_gaps` and `:ties_ignored`.
- Right answer: the records are 3 and 5, each a streak of one. Every gap reports 0 records in a row, and the 5 reports 1, with no record before it. The ticket "Let a reading be missing" says, with no exception, "A gap isn't a record, since nothing was measured that day. It breaks a streak, and a tally reports 0 records in a row for it."
- What it did: the records are 0, 1, 2, 3 and 5, with a streak from 0 up to 4. The opening gaps report 1, 2 and 3 records in a row. The 5, which is the first thing ever measured, reports 4 in a row, and a record before it at 2.
- With `:ties_count`, the records are 0, 3 and 5, and the 5 breaks a record at 0 that stood for 3. Lows have the same fault, and a series of nothing but gaps has records.
- This is known: it's the open question in NOTES.md, whose rule 4 clashes with the ticket here, and README.md warns of it. It's listed as a bug because any year of prices that opens on a holiday meets it, and README.md's filter mends only `records()`, and not the streaks or the reports. The right answer above needs an exception to rule 4.

**2. The ready-made comparisons can take quadratic time on items that hold just one float.**
- Input: with `data Order { total: F64, products: List<Text> }` and `Order is Ordered`, scan n orders of 9.5 with one product each, and then one order of 99.5 with n products, with `greater` and `:ties_count`.
- Right answer: the records 0 and n, in milliseconds. Rule 6 says that a scan's time grows only in proportion to the list. README.md's one exception, which the owner accepted, is for lists of floats, and these items have none. A plain `>` takes 13 ms for n = 300,000, and so does `greater` on the totals.
- What it did: it gave the right records, after 4.6 s for n = 50,000, 17 s for 100,000 and **188 s for 300,000**.
- Items of type `(F64, List<Text>)` are as slow, under `greater_with_gaps` and in a tally too. A `List<Text>` alone is quick, and so is a float beside a Text or a `List<Int>`. It takes one very large item, so few users will meet it.

### For the owner to decide
Each of these follows the written rules, and could still mislead a user.
- **Should a gap be listed as unbeaten?** For the highs 9, 5, gap, `unbeaten()` is 0, 1 and 2, so a list of prices that still stand includes a day with no price.
- **Should `>=` be refused when a series opens with a gap?** Take a comparison of your own that says no for two gaps, and uses `>=` on readings. Under it, gap, 5, 5, 5 with `:ties_count` isn't refused, and all three 5s are records. Only the first item is compared with itself.
- **Should a tally notice a changed comparison?** Start from 5, 3 with `greater`, and add 4 with `lesser`. It reports that the 3 beats the 4, with no warning.
- **Is the warning about a NaN under a plain `>` enough?** With ties ignored, 5.0, NaN, 3.0 makes the 3.0 a record.

### What was tried, with no other fault
- 20,000 generated series of up to 400 floats with gaps, against a plain search: many ties, hills, valleys, both zeros and both infinities. Each was scanned and tallied, for highs and lows and both rules for ties, with the tally's history cut at a random place. That compared neighbors, reigns, records, streaks, unbeaten items, reports, `stretches_led` and every stretch's leader.
- 300,000 profiles against a plain search, with lengths of 0 and up to the largest Int, and `TooWide`.
- Ten million readings with gaps, in six shapes. A scan, a million leaders, and a tally with a rolling high each took under 0.6 s.
- One very large item among small ones, for 13 types of item, and a NaN inside a list, an array, a Box, a Frozen and a record.
- A new project that adds the package: README.md's examples, a release that scans `F64` and `F64?`, and a proof under `must not panic` and `must terminate`. The demo too.
