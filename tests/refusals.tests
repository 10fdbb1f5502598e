// A caller's mistake has to panic, and never get an answer that looks right. Each test also tries
// the values just inside the limit, so that refusing too much fails it too.
import beats { Bar, Standings, Stretch, Tally, Ties }
import runtime
import ./helpers { does_panic, every_series }

type Source = scan | tally

fn sevens(size: Size, source: Source) -> Standings {
  if source is :scan {
    return beats.scan(List.filled(size, 7), beats.greater, :ties_count)
  }

  var tally = Tally<Int>.new(:ties_count)
  for _ in 0..size { _ = tally.add(7, beats.greater) }
  tally.standings
}

type Question = before | after | reign | is_record | territory | stretches_led

test "a position is refused exactly when it's outside the list" {
  size = each(0, 3)
  standings = sevens(size, each(Source.all))
  question = each(Question.all)
  at = each(Int.min_value(), -1, 0, 2, 3, 4, Int.max_value())
  was_refused = does_panic(() => match question {
    :before => _ = standings.before(at)
    :after => _ = standings.after(at)
    :reign => _ = standings.reign(at)
    :is_record => _ = standings.is_record(at)
    :territory => _ = standings.territory(at)
    :stretches_led => _ = standings.stretches_led(at)
  })

  expect was_refused == (at < 0 or at >= size)
}

test "a stretch is refused exactly when it's empty, backward or outside the list" {
  size = each(0, 3)
  standings = sevens(size, each(Source.all))
  start = each(-1..=4)
  end = each(-1..=4)
  was_refused = does_panic(() => { _ = standings.leader(Stretch { start, end }) })
  expect was_refused == (start < 0 or end <= start or end > size)
}

test "a bar is refused exactly when its height or its width is negative" {
  height = each(Int.min_value(), -1, 0, 1)
  width = each(Int.min_value(), -1, 0, 1)
  expect does_panic(() => { _ = Bar { height, width } }) == (height < 0 or width < 0)
}

test "a bar can't be given a negative length later" {
  length = each(-1, 0)
  is_height = each(true, false)
  was_refused = does_panic(() => {
    var bar = Bar { height: 1 }
    if is_height { bar.height = length } else { bar.width = length }
    _ = bar
  })

  expect was_refused == (length < 0)
}

test "greater and lesser refuse a NaN on either side, and no other float" {
  a = each(0.0 / 0.0, 1.0, F64.infinity())
  b = each(0.0 / 0.0, 1.0, -F64.infinity())
  expect does_panic(() => { _ = beats.greater(a, b) }) == (a.is_nan() or b.is_nan())
  expect does_panic(() => { _ = beats.lesser(a, b) }) == (a.is_nan() or b.is_nan())
}

test "a NaN inside a tuple passes if the order is settled before it" {
  reading = each(0.0 / 0.0, 1.0)
  expect beats.greater((2, reading), (1, 0.0))
  expect beats.lesser((1, 0.0), (2, reading))
}

test "a scan refuses a NaN inside a tuple, if it would decide the order or is alone" {
  ties = each(Ties.all)
  reading = each(0.0 / 0.0, 1.0)
  pairs: List<(F64, F64)> = each([(1.0, 2.0), (1.0, reading)], [(1.0, reading)])
  expect does_panic(() => { _ = beats.scan(pairs, beats.greater, ties) }) == reading.is_nan()
  expect does_panic(() => { _ = beats.scan(pairs, beats.lesser, ties) }) == reading.is_nan()
}

// The slow model: the sign of the first difference, or none if a NaN comes before there is one.
fn plain_order(a: [F64], b: [F64]) -> Int? {
  for at in 0..min(a.size, b.size) {
    if a[at].is_nan() or b[at].is_nan() { return none }
    if a[at] != b[at] {
      return if a[at] > b[at] { 1 } else { -1 }
    }
  }

  (a.size - b.size).sign()
}

fn expect_order<T: Ordered + Copy>(a: T, b: T, order: Int?) {
  if order is some(sign) {
    expect beats.greater(a, b) == (sign > 0) and beats.greater_with_gaps(a, b) == (sign > 0)
    expect beats.lesser(a, b) == (sign < 0) and beats.lesser_with_gaps(a, b) == (sign < 0)
  } else {
    expect does_panic(() => { _ = beats.greater(a, b) })
    expect does_panic(() => { _ = beats.lesser(a, b) })
    expect does_panic(() => { _ = beats.greater_with_gaps(a, b) })
    expect does_panic(() => { _ = beats.lesser_with_gaps(a, b) })
  }
}

data Sample { readings: List<F64>, serial: Int }
Sample is Ordered

test "two real readings are refused exactly when a NaN comes before their order is settled" {
  choices = [1.0, 2.0, 0.0 / 0.0]
  var lists = List<List<F64>>()
  for size in 0..=3 { lists.append(every_series(choices, size)) }

  a = lists[each(0..lists.size)]
  for b in lists {
    order = plain_order(a, b)
    expect_order(a, b, order)

    // A later field settles a tie, but mustn't get the chance after a NaN.
    by_serial = order.map(sign => if sign == 0 { 1 } else { sign })
    expect_order(Sample { readings: a, serial: 2 }, Sample { readings: b, serial: 1 }, by_serial)
  }
}

test "a scan refuses >= and <=, even for one item, and accepts > and <" {
  levels: List<Int> = each([5, 5, 5], [1, 2, 3], [7])
  ties = each(Ties.all)
  expect does_panic(() => { _ = beats.scan(levels, (a, b) => a >= b, ties) })
  expect does_panic(() => { _ = beats.scan(levels, (a, b) => a <= b, ties) })
  expect not does_panic(() => { _ = beats.scan(levels, (a, b) => a > b, ties) })
  expect not does_panic(() => { _ = beats.scan(levels, (a, b) => a < b, ties) })
}

test "the refusal says what to write instead" {
  expect does_panic(() => { _ = beats.scan([5, 5, 5], (a, b) => a >= b, :ties_count) })
  stop = runtime.last_stop() else panic("the scan wasn't stopped")
  expect stop.message.contains("has to be strict")
  expect stop.message.contains(":ties_count to make ties count")
}

test "only the first item is compared with itself" {
  odd_one = each(0..3)
  ties = each(Ties.all)
  was_refused = does_panic(() => {
    _ = beats.scan([0, 1, 2], (a, b) => a > b or (a == odd_one and b == odd_one), ties)
  })

  expect was_refused == (odd_one == 0)
}

fn at_least_with_gaps(a: Int?, b: Int?) -> Bool {
  if a is some(reading) and b is some(rival) { reading >= rival } else { a is not none }
}

test ">= between real readings is refused, unless a gap opens the series" {
  ties = each(Ties.all)
  expect does_panic(() => {
    _ = beats.scan<Int?>([5, none, 5], at_least_with_gaps, ties, beats.is_missing)
  })

  expect runtime.last_stop() is some(stop) and stop.message.contains("has to be strict")
  expect beats.scan<Int?>([none, 5, 5], at_least_with_gaps, ties, beats.is_missing).size == 3
}

test "an empty list calls no comparison, and isn't refused" {
  var comparisons = 0
  standings = beats.scan(List<Int>(), (a, b) => {
    comparisons += 1
    a >= b
  }, each(Ties.all))

  expect standings.size == 0
  expect standings.records().is_empty()
  expect comparisons == 0
}

test "a lone NaN is refused, and any other lone float is a record" {
  ties = each(Ties.all)
  expect does_panic(() => { _ = beats.scan([0.0 / 0.0], beats.greater, ties) })
  expect does_panic(() => { _ = beats.scan([0.0 / 0.0], beats.lesser, ties) })
  expect beats.scan([1.5], beats.greater, ties).records() == [0]
  expect beats.scan([1.5], beats.lesser, ties).records() == [0]
}

test "a tally refuses a position until it has arrived" {
  var tally = Tally.of([1, 3, 3, 2], beats.greater, each(Ties.all))
  has_arrived = each(false, true)
  if has_arrived { _ = tally.add(5, beats.greater) }
  whole = Stretch { start: 0, end: 5 }
  expect does_panic(() => { _ = tally.standings.before(4) }) == not has_arrived
  expect does_panic(() => { _ = tally.standings.leader(whole) }) == not has_arrived
}

test "a tally refuses >= when its first item arrives, and no sooner" {
  ties = each(Ties.all)
  var comparisons = 0
  from_nothing = Tally.of(List<Int>(), (a, b) => {
    comparisons += 1
    a >= b
  }, ties)

  expect from_nothing.standings.size == 0
  expect from_nothing.standings.records().is_empty()
  expect comparisons == 0

  for empty in [from_nothing, Tally<Int>.new(ties)] {
    expect does_panic(() => {
      var tally = copy empty
      _ = tally.add(7, (a, b) => a >= b)
    })

    expect runtime.last_stop() is some(stop) and stop.message.contains("has to be strict")
  }

  expect does_panic(() => { _ = Tally.of([7], (a, b) => a >= b, ties) })
  expect not does_panic(() => { _ = Tally.of([7], (a, b) => a > b, ties) })
}

test "only a tally's first item is compared with itself" {
  odd_one = each(0..3)
  ties = each(Ties.all)
  was_refused = does_panic(() => {
    var tally = Tally<Int>.new(ties)
    for item in 0..3 {
      _ = tally.add(item, (a, b) => a > b or (a == odd_one and b == odd_one))
    }
  })

  expect was_refused == (odd_one == 0)
}

test "a tally refuses a NaN when it arrives" {
  history = List.filled(each(0..3), 1.0)
  reading = each(0.0 / 0.0, 1.0)
  was_refused = does_panic(() => {
    var tally = Tally.of(history, beats.greater, :ties_count)
    _ = tally.add(reading, beats.greater)
  })

  expect was_refused == reading.is_nan()
}

test "the comparisons with gaps refuse a NaN on either side, and nothing else" {
  readings: List<F64?> = [0.0 / 0.0, none, 1.0, F64.infinity(), -F64.infinity()]
  a = each(0..5)
  b = each(0..5)
  has_nan = a == 0 or b == 0
  expect does_panic(() => { _ = beats.greater_with_gaps(readings[a], readings[b]) }) == has_nan
  expect does_panic(() => { _ = beats.lesser_with_gaps(readings[a], readings[b]) }) == has_nan
}

test "a NaN inside a tuple is refused beside a gap" {
  reading = each(0.0 / 0.0, 1.0)
  expect does_panic(() => { _ = beats.greater_with_gaps((2, reading), none) }) == reading.is_nan()
  expect does_panic(() => { _ = beats.lesser_with_gaps(none, (2, reading)) }) == reading.is_nan()
}

test "a scan or a tally refuses a NaN among gaps, or alone" {
  ties = each(Ties.all)
  reading = each(0.0 / 0.0, 2.0)
  series: List<F64?> = each([1.0, none, reading], [reading], [none, reading, none], [reading, none])
  is_nan = reading.is_nan()
  expect does_panic(() => { _ = beats.scan(series, beats.greater_with_gaps, ties) }) == is_nan
  expect does_panic(() => { _ = beats.scan(series, beats.lesser_with_gaps, ties) }) == is_nan

  was_refused = does_panic(() => {
    var tally = Tally<F64?>.new(ties)
    for item in series { _ = tally.add(item, beats.lesser_with_gaps) }
  })

  expect was_refused == is_nan
}
