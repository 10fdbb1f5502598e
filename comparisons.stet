// Ready-made functions to pass as is_better and is_gap.

part of beats

// A comparison for scan, under which the greater item wins. It panics if it reaches a NaN before
// the order is settled, since that would silently spoil the answers for the items around it.
pub fn greater<T: Ordered>(a: T, b: T) -> Bool {
  // Both > and <= stop at the first parts that aren't equal, and are false if one is a NaN. A value
  // equals itself unless it holds a NaN, so the last test is then false too. Here and in `lesser`,
  // it's only there to let a release drop the whole line if T has no floats.
  require a > b or a <= b or (a == a and b == b)

  a > b
}

// The same, but the lesser item wins.
pub fn lesser<T: Ordered>(a: T, b: T) -> Bool {
  require a < b or a >= b or (a == a and b == b)

  a < b
}

// Like greater, for readings that may be missing. Any real reading beats a gap, and two gaps tie.
// A NaN isn't a gap. Beside one it panics wherever it is, so all of that reading is looked through.
pub fn greater_with_gaps<T: Ordered>(a: T?, b: T?) -> Bool {
  // Two real readings are tested as in `greater`. But here and in `lesser_with_gaps`, the last test
  // is needed, since it alone decides when either is a gap. It admits a gap, which equals itself,
  // and refuses a reading beside it that holds a NaN, which doesn't.
  require (a is some(x) and b is some(y) and (x > y or x <= y)) or (a == a and b == b)

  reading = a else return false
  rival = b else return true
  reading > rival
}

// The same, but the lesser reading wins. A gap still loses.
pub fn lesser_with_gaps<T: Ordered>(a: T?, b: T?) -> Bool {
  require (a is some(x) and b is some(y) and (x < y or x >= y)) or (a == a and b == b)

  reading = a else return false
  rival = b else return true
  reading < rival
}

// An is_gap for optional readings. The comparisons above can't keep a gap that opens a series out
// of the records, since there's nothing before it to beat it.
pub fn is_missing<T>(reading: T?) -> Bool { reading is none }

// The default is_gap.
pub fn never_a_gap<T>(_item: T) -> Bool { false }
