# Notes

## Rules that must always hold
1. The neighbor that I'm given beats my item, and nothing between the two does. An item has no neighbor on a side only if nothing on that side beats it.
2. An item is called a record exactly when I haven't said that it's a gap, and nothing before it beats it. That goes for a scan, a tally and every report alike.
3. The unbeaten items of a scan or a tally are exactly those with no later neighbor, earliest first.
4. Every consecutive stretch is credited to exactly one item, its leader, which is the earliest of its best items under either rule for ties. I get it in time at most in proportion to the logarithm of the list's length, however often the lead changes.
5. The block that I'm given fits under the profile, and no larger one does. Of equally large blocks, it's the leftmost, and then the tallest. `largest_block` never panics.
6. A scan or a tally of n items, counting its history, calls my comparison at most 3n times. Its time in all, with a tally's reports, grows only in proportion to n.
7. After every addition, a tally under a valid order answers each question exactly as a scan of all its items would, within the same bound on time, and without calling my comparison. Its snapshot is an ordinary scan result, which later additions don't change.
8. An addition reports an earlier item's reign as ended exactly when it is that item's later neighbor, so none is missed or reported twice. They come earliest first.
9. Under the comparisons for readings that may be missing, each real reading has the same neighbors as it would with the gaps taken out, named by their true positions, and is a record exactly when it would be one then.
10. A ready-made comparison never gives an answer that depends on a NaN.
11. A position outside the list, an empty stretch or a negative length is refused, and gets no answer.
12. A comparison under which my first item is better than itself is refused, and a valid order never is. A tally refuses it when that item arrives, in its history or as an addition. Scanning, starting a tally and adding to one panic only for that, or if my comparison or my `is_gap` does.
13. A program that scans, tallies and asks within range, under a valid order that can't panic, can be released under `must terminate` and `must not panic`.

## Other rules
- The refusal of a comparison says that it has to be strict, and that `:ties_count` is how to make ties count.
- `is_gap` is called once for each item.
- If my own comparison lets a gap win, that gap still isn't a record, and nor is a later item that it beats.
