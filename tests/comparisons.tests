// The four ready-made comparisons: what they answer, what they refuse and how quick they are.
import beats { Stretch, Tally, Ties, is_missing }
import beats { greater, greater_with_gaps, lesser, lesser_with_gaps }
import ./callers { Caller }
import ./helpers { does_panic, every_series }

// What they answer.

test "infinities are ordered, and the two zeros tie" {
  standings = beats.scan([F64.infinity(), 0.0, -F64.infinity(), -0.0], greater, :ties_count)
  expect List.filled_by(4, at => standings.after(at)) == [none, 3, 3, none]
}

test "the worst real value isn't taken for a gap" {
  ties = each(Ties.all)
  caller = each(Caller.all)
  coldest: List<F64?> = [0.0, none, -F64.infinity(), none]
  hottest: List<F64?> = [0.0, none, F64.infinity(), none]
  for standings in [
    caller.scan(coldest, greater_with_gaps, ties, is_missing),
    caller.scan(hottest, lesser_with_gaps, ties, is_missing),
    caller.scan<Int?>([0, none, Int.min_value(), none], greater_with_gaps, ties, is_missing),
    caller.scan<Int?>([0, none, Int.max_value(), none], lesser_with_gaps, ties, is_missing),
  ] {
    expect standings.before(2) == 0 and standings.after(2) is none
    expect standings.leader(Stretch { start: 1, end: 4 }) == 2
  }
}

type Usd = Decimal(2)

data Version { major: Int, minor: Int }
Version is Ordered

fn expect_to_rank<T: Ordered + Copy>(low: T, high: T, caller: Caller) {
  expect greater(high, low)

  readings: List<T?> = [low, none, high, none, low]
  expect caller.scan(readings, greater_with_gaps, :ties_ignored, is_missing).records() == [0, 2]
  expect caller.scan(readings, lesser_with_gaps, :ties_ignored, is_missing).records() == [0, 4]
}

test "a reading can be of any type that greater and lesser take" {
  caller = each(Caller.all)
  expect_to_rank<u8>(0, 255, caller)
  expect_to_rank<F32>(-1.5, 2.5, caller)
  expect_to_rank<Usd>(0.99, 1.00, caller)
  expect_to_rank<Text>("", "fig", caller)
  expect_to_rank<Str>("fig", "plum", caller)
  expect_to_rank<List<F64>>([], [0.5], caller)
  expect_to_rank(false, true, caller)
  expect_to_rank(1s, 1m, caller)
  expect_to_rank((1, 9.0), (2, 0.0), caller)
  expect_to_rank(Version { major: 1, minor: 9 }, Version { major: 2, minor: 0 }, caller)
}

// What they refuse, which is any NaN that they reach.

test "greater and lesser refuse a NaN on either side, and no other float" {
  a = each(0.0 / 0.0, 1.0, F64.infinity())
  b = each(0.0 / 0.0, 1.0, -F64.infinity())
  expect does_panic(() => { _ = greater(a, b) }) == (a.is_nan() or b.is_nan())
  expect does_panic(() => { _ = lesser(a, b) }) == (a.is_nan() or b.is_nan())
}

test "a NaN inside a tuple passes if the order is settled before it" {
  reading = each(0.0 / 0.0, 1.0)
  expect greater((2, reading), (1, 0.0))
  expect lesser((1, 0.0), (2, reading))
}

// The slow model: the sign of the first difference, or none if a NaN comes before there is one.
fn plain_order(a: [F64], b: [F64]) -> Int? {
  for at in 0..min(a.size, b.size) {
    if a[at].is_nan() or b[at].is_nan() { return none }
    if a[at] != b[at] {
      return if a[at] > b[at] { 1 } else { -1 }
    }
  }

  (a.size - b.size).sign()
}

fn expect_order<T: Ordered + Copy>(a: T, b: T, order: Int?) {
  if order is some(sign) {
    expect greater(a, b) == (sign > 0) and greater_with_gaps(a, b) == (sign > 0)
    expect lesser(a, b) == (sign < 0) and lesser_with_gaps(a, b) == (sign < 0)
  } else {
    expect does_panic(() => { _ = greater(a, b) })
    expect does_panic(() => { _ = lesser(a, b) })
    expect does_panic(() => { _ = greater_with_gaps(a, b) })
    expect does_panic(() => { _ = lesser_with_gaps(a, b) })
  }
}

data Sample { readings: List<F64>, serial: Int }
Sample is Ordered

test "two real readings are refused exactly when a NaN comes before their order is settled" {
  choices = [1.0, 2.0, 0.0 / 0.0]
  var lists = List<List<F64>>()
  for size in 0..=3 { lists.append(every_series(choices, size)) }

  a = lists[each(0..lists.size)]
  for b in lists {
    order = plain_order(a, b)
    expect_order(a, b, order)

    // A later field settles a tie, but mustn't get the chance after a NaN.
    by_serial = order.map(sign => if sign == 0 { 1 } else { sign })
    expect_order(Sample { readings: a, serial: 2 }, Sample { readings: b, serial: 1 }, by_serial)
  }
}

test "the comparisons with gaps refuse a NaN on either side, and nothing else" {
  readings: List<F64?> = [0.0 / 0.0, none, 1.0, F64.infinity(), -F64.infinity()]
  a = each(0..5)
  b = each(0..5)
  has_nan = a == 0 or b == 0
  expect does_panic(() => { _ = greater_with_gaps(readings[a], readings[b]) }) == has_nan
  expect does_panic(() => { _ = lesser_with_gaps(readings[a], readings[b]) }) == has_nan
}

test "a NaN inside a tuple is refused beside a gap" {
  reading = each(0.0 / 0.0, 1.0)
  expect does_panic(() => { _ = greater_with_gaps((2, reading), none) }) == reading.is_nan()
  expect does_panic(() => { _ = lesser_with_gaps(none, (2, reading)) }) == reading.is_nan()
}

// How a scan or a tally meets that refusal.

test "a NaN anywhere in a list stops the scan" {
  var readings = [1.0, 3.0, 2.0]
  readings[each(0..3)] = 0.0 / 0.0
  expect does_panic(() => { _ = beats.scan(readings, greater, :ties_count) })
  expect does_panic(() => { _ = beats.scan(readings, lesser, :ties_count) })
}

test "a lone NaN is refused, and any other lone float is a record" {
  ties = each(Ties.all)
  expect does_panic(() => { _ = beats.scan([0.0 / 0.0], greater, ties) })
  expect does_panic(() => { _ = beats.scan([0.0 / 0.0], lesser, ties) })
  expect beats.scan([1.5], greater, ties).records() == [0]
  expect beats.scan([1.5], lesser, ties).records() == [0]
}

test "a scan refuses a NaN inside a tuple, if it would decide the order or is alone" {
  ties = each(Ties.all)
  reading = each(0.0 / 0.0, 1.0)
  pairs: List<(F64, F64)> = each([(1.0, 2.0), (1.0, reading)], [(1.0, reading)])
  expect does_panic(() => { _ = beats.scan(pairs, greater, ties) }) == reading.is_nan()
  expect does_panic(() => { _ = beats.scan(pairs, lesser, ties) }) == reading.is_nan()
}

test "a tally refuses a NaN when it arrives" {
  history = List.filled(each(0..3), 1.0)
  reading = each(0.0 / 0.0, 1.0)
  was_refused = does_panic(() => {
    var tally = Tally.of(history, greater, :ties_count)
    _ = tally.add(reading, greater)
  })

  expect was_refused == reading.is_nan()
}

test "a scan or a tally refuses a NaN among gaps, or alone" {
  ties = each(Ties.all)
  caller = each(Caller.all)
  reading = each(0.0 / 0.0, 2.0)
  series: List<F64?> = each([1.0, none, reading], [reading], [none, reading, none], [reading, none])
  is_nan = reading.is_nan()
  expect does_panic(() => { _ = caller.scan(series, greater_with_gaps, ties, is_missing) })
    == is_nan
  expect does_panic(() => { _ = caller.scan(series, lesser_with_gaps, ties, is_missing) }) == is_nan

  was_refused = does_panic(() => {
    var tally = Tally<F64?>.new(ties)
    for item in series {
      _ = caller.add(edit tally, item, lesser_with_gaps, is_missing)
    }
  })

  expect was_refused == is_nan
}

// How quick they are. They should go no further into two real readings than a plain > or < does.

const large_size = 200_000

// The last item is compared with all the others. That takes milliseconds, and would run the test
// out of time if each call looked through all of it.
fn expect_quick_scans<T: Ordered + Copy>(low: T, large: T, high: T) {
  rising = List.filled(large_size, low) + [large]
  falling = List.filled(large_size, high) + [large]
  optional_rising = rising.map(item => some(item))
  optional_falling = falling.map(item => some(item))
  for standings in [
    beats.scan(rising, greater, :ties_count),
    beats.scan(falling, lesser, :ties_count),
    beats.scan(rising, (a, b) => lesser(b, a), :ties_count),
    beats.scan(falling, (a, b) => greater(b, a), :ties_count),
    beats.scan(optional_rising, greater_with_gaps, :ties_count),
    beats.scan(optional_falling, lesser_with_gaps, :ties_count),
    beats.scan(optional_rising, (a, b) => lesser_with_gaps(b, a), :ties_count),
    beats.scan(optional_falling, (a, b) => greater_with_gaps(b, a), :ties_count),
  ] {
    expect standings.records() == [0, large_size]
  }
}

test "one long list of texts doesn't slow a scan" {
  expect_quick_scans<List<Text>>(["fig"], List<Text>.filled(large_size, "plum"), ["plum", "tea"])
}

test "one long list of floats doesn't slow a scan" {
  expect_quick_scans<List<F64>>([2.0], List.filled(large_size, 2.0), [3.0])
}

test "one large item that nests its lists doesn't slow a scan" {
  expect_quick_scans<(F64, List<List<F32>>)>(
    (2.0, []),
    (2.0, [List<F32>.filled(large_size, 1.0)]),
    (2.0, [[1.5]]),
  )
}
