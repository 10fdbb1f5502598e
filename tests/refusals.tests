// A caller's mistake has to panic, and never get an answer that looks right. Each test also tries
// the values just inside the limit, so that refusing too much fails it too. A NaN is refused by the
// ready-made comparisons, so its tests are in comparisons.tests.
import beats { Bar, Standings, Stretch, Tally, Ties }
import runtime
import ./helpers { does_panic, every_series }

type Source = scan | tally

fn sevens(size: Size, source: Source) -> Standings {
  if source is :scan {
    return beats.scan(List.filled(size, 7), beats.greater, :ties_count)
  }

  var tally = Tally<Int>.new(:ties_count)
  for _ in 0..size { _ = tally.add(7, beats.greater) }
  tally.standings
}

type Question = before | after | reign | is_record | territory | stretches_led

test "a position is refused exactly when it's outside the list" {
  size = each(0, 3)
  standings = sevens(size, each(Source.all))
  question = each(Question.all)
  at = each(Int.min_value(), -1, 0, 2, 3, 4, Int.max_value())
  was_refused = does_panic(() => match question {
    :before => _ = standings.before(at)
    :after => _ = standings.after(at)
    :reign => _ = standings.reign(at)
    :is_record => _ = standings.is_record(at)
    :territory => _ = standings.territory(at)
    :stretches_led => _ = standings.stretches_led(at)
  })

  expect was_refused == (at < 0 or at >= size)
}

test "a stretch is refused exactly when it's empty, backward or outside the list" {
  size = each(0, 3)
  standings = sevens(size, each(Source.all))
  start = each(-1..=4)
  end = each(-1..=4)
  was_refused = does_panic(() => { _ = standings.leader(Stretch { start, end }) })
  expect was_refused == (start < 0 or end <= start or end > size)
}

test "a tally refuses a position until it has arrived" {
  var tally = Tally.of([1, 3, 3, 2], beats.greater, each(Ties.all))
  has_arrived = each(false, true)
  if has_arrived { _ = tally.add(5, beats.greater) }
  whole = Stretch { start: 0, end: 5 }
  expect does_panic(() => { _ = tally.standings.before(4) }) == not has_arrived
  expect does_panic(() => { _ = tally.standings.leader(whole) }) == not has_arrived
}

test "a bar is refused exactly when its height or its width is negative" {
  height = each(Int.min_value(), -1, 0, 1)
  width = each(Int.min_value(), -1, 0, 1)
  expect does_panic(() => { _ = Bar { height, width } }) == (height < 0 or width < 0)
}

test "a bar can't be given a negative length later" {
  length = each(-1, 0)
  is_height = each(true, false)
  was_refused = does_panic(() => {
    var bar = Bar { height: 1 }
    if is_height { bar.height = length } else { bar.width = length }
    _ = bar
  })

  expect was_refused == (length < 0)
}

test "a scan refuses >= and <=, even for one item, and accepts > and <" {
  levels: List<Int> = each([5, 5, 5], [1, 2, 3], [7])
  ties = each(Ties.all)
  expect does_panic(() => { _ = beats.scan(levels, (a, b) => a >= b, ties) })
  expect does_panic(() => { _ = beats.scan(levels, (a, b) => a <= b, ties) })
  expect not does_panic(() => { _ = beats.scan(levels, (a, b) => a > b, ties) })
  expect not does_panic(() => { _ = beats.scan(levels, (a, b) => a < b, ties) })
}

test "the refusal says what to write instead" {
  expect does_panic(() => { _ = beats.scan([5, 5, 5], (a, b) => a >= b, :ties_count) })
  stop = runtime.last_stop() else panic("the scan wasn't stopped")
  expect stop.message.contains("has to be strict")
  expect stop.message.contains(":ties_count to make ties count")
}

test "only the first item is compared with itself" {
  odd_one = each(0..3)
  ties = each(Ties.all)
  was_refused = does_panic(() => {
    _ = beats.scan([0, 1, 2], (a, b) => a > b or (a == odd_one and b == odd_one), ties)
  })

  expect was_refused == (odd_one == 0)
}

fn at_least_with_gaps(a: Int?, b: Int?) -> Bool {
  if a is some(reading) and b is some(rival) { reading >= rival } else { a is not none }
}

test ">= between real readings is refused, unless a gap opens the series" {
  ties = each(Ties.all)
  expect does_panic(() => {
    _ = beats.scan<Int?>([5, none, 5], at_least_with_gaps, ties, beats.is_missing)
  })

  expect runtime.last_stop() is some(stop) and stop.message.contains("has to be strict")
  expect beats.scan<Int?>([none, 5, 5], at_least_with_gaps, ties, beats.is_missing).size == 3
}

test "an empty list calls no comparison, and isn't refused" {
  var comparisons = 0
  standings = beats.scan(List<Int>(), (a, b) => {
    comparisons += 1
    a >= b
  }, each(Ties.all))

  expect standings.size == 0
  expect standings.records().is_empty()
  expect comparisons == 0
}

test "a tally refuses >= when its first item arrives, and no sooner" {
  ties = each(Ties.all)
  var comparisons = 0
  from_nothing = Tally.of(List<Int>(), (a, b) => {
    comparisons += 1
    a >= b
  }, ties)

  expect from_nothing.standings.size == 0
  expect from_nothing.standings.records().is_empty()
  expect comparisons == 0

  for empty in [from_nothing, Tally<Int>.new(ties)] {
    expect does_panic(() => {
      var tally = copy empty
      _ = tally.add(7, (a, b) => a >= b)
    })

    expect runtime.last_stop() is some(stop) and stop.message.contains("has to be strict")
  }

  expect does_panic(() => { _ = Tally.of([7], (a, b) => a >= b, ties) })
  expect not does_panic(() => { _ = Tally.of([7], (a, b) => a > b, ties) })
}

test "only a tally's first item is compared with itself" {
  odd_one = each(0..3)
  ties = each(Ties.all)
  was_refused = does_panic(() => {
    var tally = Tally<Int>.new(ties)
    for item in 0..3 {
      _ = tally.add(item, (a, b) => a > b or (a == odd_one and b == odd_one))
    }
  })

  expect was_refused == (odd_one == 0)
}
