// What the other .tests files share.
import beats { PastRecord, Report }
import sim
import tasks

// There are few levels, so that generated lists are full of ties.
pub type Level = Int where 0 <= it <= 4

// Every series of this size that can be made from the choices, with repeats.
pub fn every_series<T: Copy>(choices: [T], size: Size) -> List<List<T>> {
  List.filled_by(choices.size.pow(size), code => {
    List.filled_by(size, at => choices[code / choices.size.pow(at) % choices.size])
  })
}

// Every way to rank this many items, ties included.
pub fn every_ranking(size: Size) -> List<List<Int>> {
  every_series(List<Int>.filled_by(size, rank => rank), size)
}

// The tests that loop over these would still pass if some were missing.
test "no short series is left out" {
  expect every_series([7, 8], 2) == [[7, 7], [8, 7], [7, 8], [8, 8]]
  expect every_ranking(0) == [List<Int>()]
  expect Set.of(every_ranking(5)).size == 3125
}

// A report, written short enough to fit on a line.
pub fn row(
  at: Size,
  beaten_by: Size?,
  reigns_ended: [Size],
  record_before: PastRecord?,
  records_in_a_row: Size,
) -> Report {
  Report { at, beaten_by, reigns_ended, record_before, records_in_a_row }
}

// For a comparison that changes its mind. It counts a call, and gives the next bit of `answers`.
pub fn next_answer(answers: Int, edit comparisons: Int) -> Bool {
  comparisons += 1
  ((answers >> (comparisons - 1)) & 1) == 1
}

pub fn does_panic(call: concurrent fn()) -> Bool {
  sim.allow_panics(1)
  tasks.isolated(call) catch stop { return stop.reason is :panic }
  false
}
