# Notes

## Open questions about the spec
- **What is a "record streak"?** It's taken to be a run of consecutive items that each set a record, as in "three record days in a row". If it meant how long one record stood, that's the distance to the record's neighbor after.
- **Is an item's "reign" the stretch that it dominates?** It's taken to be, so it reaches back as well as forward.
- **Which of several tied items leads a stretch?** The earliest does, whichever rule for ties was chosen.
- **May heights and widths be fractions?** They're taken to be whole numbers, so that areas compare exactly. A caller with fractions picks a smaller unit.
- **Should a scan refuse `>=` as a comparison?** It trusts the comparison, so `[5, 5, 5]` with `>=` and `:ties_count` silently has three records, and not one. Comparing one item with itself would catch that, though not other invalid orders. It would end the promise that a scan only panics if the comparison does.
- **Should `leader` be fast on every long stretch?** It takes a step each time that the lead changes, so many long stretches of a rising list take quadratic time. A further 8 bytes an item, and a second pass, would make each call logarithmic.
- **Should `greater` and `lesser` refuse a NaN that doesn't decide the order?** They do, so each call reads every float in both items, and one very long list of floats can make a scan quadratic. Refusing only a pair that has no order would be fast, but would let those NaNs through.

## Rules that must always hold
1. The neighbor that I'm given beats my item, and nothing between the two does.
2. An item has no neighbor on a side only if nothing on that side beats it.
3. Every consecutive stretch is credited to exactly one item, even with ties, and nothing in the stretch is better than that item.
4. An item is called a record exactly when nothing before it beats it.
5. The block that I'm given fits under the profile, and no larger one does.
6. The comparisons grow only in proportion to the list's length.
7. Of equally large blocks, I'm given the leftmost, and then the tallest.
8. A position outside the list, an empty stretch or a negative length is refused, and gets no answer.
