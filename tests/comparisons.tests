// The ready-made comparisons should go no further into two real readings than a plain > or < does.
import beats { greater, greater_with_gaps, lesser, lesser_with_gaps }

const size = 200_000

// The last item is compared with all the others. That takes milliseconds, and would run the test
// out of time if each call looked through all of it.
fn expect_quick_scans<T: Ordered + Copy>(low: T, large: T, high: T) {
  rising = List.filled(size, low) + [large]
  falling = List.filled(size, high) + [large]
  optional_rising = rising.map(item => some(item))
  optional_falling = falling.map(item => some(item))
  for standings in [
    beats.scan(rising, greater, :ties_count),
    beats.scan(falling, lesser, :ties_count),
    beats.scan(rising, (a, b) => lesser(b, a), :ties_count),
    beats.scan(falling, (a, b) => greater(b, a), :ties_count),
    beats.scan(optional_rising, greater_with_gaps, :ties_count),
    beats.scan(optional_falling, lesser_with_gaps, :ties_count),
    beats.scan(optional_rising, (a, b) => lesser_with_gaps(b, a), :ties_count),
    beats.scan(optional_falling, (a, b) => greater_with_gaps(b, a), :ties_count),
  ] {
    expect standings.records() == [0, size]
  }
}

test "one long list of texts doesn't slow a scan" {
  expect_quick_scans<List<Text>>(["fig"], List<Text>.filled(size, "plum"), ["plum", "tea"])
}

test "one long list of floats doesn't slow a scan" {
  expect_quick_scans<List<F64>>([2.0], List.filled(size, 2.0), [3.0])
}

test "one large item that nests its lists doesn't slow a scan" {
  expect_quick_scans<(F64, List<List<F32>>)>(
    (2.0, []),
    (2.0, [List<F32>.filled(size, 1.0)]),
    (2.0, [[1.5]]),
  )
}
