# Notes

## Open questions about the spec
**Should the comparisons with gaps be quick on a very large reading that isn't optional?** A development build copies it on each call, to pass it as an optional. Taking `read T?` would avoid that, but a program that compares a `Text?` with a `Str?`, or a ranged Int with a plain one, would no longer build. For now those programs build, and README.md warns of the copy.

## Rules that must always hold
1. The neighbor that I'm given beats my item, and nothing between the two does.
2. An item has no neighbor on a side only if nothing on that side beats it.
3. Every consecutive stretch is credited to exactly one item, even with ties, and nothing in the stretch is better than that item.
4. An item is called a record exactly when I haven't said that it's a gap, and nothing before it beats it. That goes for a scan, a tally and every report alike.
5. The block that I'm given fits under the profile, and no larger one does.
6. A scan of n items calls my comparison at most 3n times, and its time grows only in proportion to the list's length.
7. Of equally large blocks, I'm given the leftmost, and then the tallest.
8. A position outside the list, an empty stretch or a negative length is refused, and gets no answer.
9. A stretch's leader is the earliest of its best items, under either rule for ties. I get it in time at most in proportion to the logarithm of the list's length, however often the lead changes.
10. A comparison under which my first item is better than itself is refused, and a valid order never is. A tally refuses it when that item arrives, in its history or as an addition. Scanning, starting a tally and adding to one panic only for that, or if my comparison or my `is_gap` does.
11. `largest_block` never panics.
12. After every addition, a tally under a valid order answers each question exactly as a scan of all its items would, within the same bound on time, and without calling my comparison.
13. An addition reports an earlier item's reign as ended exactly when it is that item's later neighbor, so none is missed or reported twice. They come earliest first.
14. A tally of n items, counting its history, has called my comparison at most 3n times, and adding them, with their reports, takes time in proportion to n in all.
15. The unbeaten items of a scan or a tally are exactly those with no later neighbor, earliest first.
16. A snapshot of a tally is an ordinary scan result, and later additions don't change it.
17. Under the comparisons for readings that may be missing, each real reading has the same neighbors as it would with the gaps taken out, named by their true positions.
18. Under those comparisons, a real reading is a record exactly when it would be one with the gaps taken out.
19. A program that scans, tallies and asks within range, under a valid order that can't panic, can be released under `must terminate` and `must not panic`.
20. A ready-made comparison never gives an answer that depends on a NaN.

## Other rules
- The refusal of a comparison says that it has to be strict, and that `:ties_count` is how to make ties count.
- Finding leaders quickly may cost a scan up to 8 bytes an item, and about as much time again as finding the neighbors.
- Starting a tally from a history is the same as adding its items in order, without the reports. So a report's record before, and its records in a row, reach back into the history.
- A snapshot, and the list of unbeaten items, may take time in proportion to the items so far.
- A gap keeps its position. Any real reading beats it, for highs and lows alike, and two gaps tie.
- `is_gap` is called once for each item. If my own comparison lets a gap win, that gap still isn't a record, and nor is a later item that it beats.
- A stretch with any real reading in it is led by one. A stretch of nothing but gaps is led by its first gap, as rules 3 and 9 require.
- A NaN isn't a gap, and is refused even beside a gap or alone. It only passes inside a real reading whose order against another is settled before the NaN is reached.
