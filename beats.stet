// Finds, for each item in a list, the nearest one on either side that beats it.
//
// This file has `scan` and the questions that its result answers. The other public calls are in
// comparisons.stet, tally.stet and blocks.stet. stack.stet and shortcuts.stet find the answers.

pub module

part blocks, comparisons, shortcuts, stack, tally
part proofs/blocks, proofs/credits, proofs/scan, proofs/shortcuts

must only panic explicitly

// Whether an item is beaten by one that only ties with it.
pub type Ties = ties_count | ties_ignored

// The consecutive positions from start up to, but not including, end.
pub data Stretch { start: Size, end: Size }

// What a scan found. It holds positions and no items, so it can outlive the list.
pub type Standings {
  pub readonly size: Size,
  // For each item, all that lies between its two neighbors.
  reigns: List<Stretch>,
  // For each item, the longest stretch that it leads.
  territories: List<Stretch>,
  // For each item, one that was some way below it on the stack.
  shortcuts: List<Link>,
  // For each item, whether the caller said that it's a gap.
  gaps: List<Bool>,
} where reigns.size == territories.size == shortcuts.size == gaps.size == size
  claim are_extents(@reigns, @territories, @size)
  claim are_shortcuts(@shortcuts, @territories)

// Finds every item's neighbors in one pass. is_better(a, b) says whether a is strictly better than
// b, and two items tie if neither is better. It has to be an order that a sort would accept, so
// compare with > or <, and leave it to `ties` to say what happens to equal items. It panics if the
// first item is better than itself, as it is under >= or <=, and looks for no other invalid order.
//
// is_gap says which items have no reading. Those are never records, and nothing else depends on it.
pub fn scan<T>(
  items: [T],
  is_better: fn(T, T) -> Bool,
  ties: Ties,
  is_gap: fn(T) -> Bool = never_a_gap,
) -> Standings {
  spec is_valid_order = is_strict_weak_order(items, is_better)

  claim terminates
  claim result.size == items.size

  // It gives no answer if the first item is better than itself.
  claim items.size == 0 or not is_better(items[0], items[0])

  // It makes at most three comparisons for each item, whatever they answer.
  claim compare.calls.size <= 3 * items.size

  // A neighbor beats its item, and nothing between them does. If there's none, nothing does.
  claim if is_valid_order {
    every at in 0..items.size {
      is_neighbor_before(items, is_better, ties, at, result.before(at))
        and is_neighbor_after(items, is_better, ties, at, result.after(at))
    }
  }

  // An item is a record exactly when it isn't a gap, and nothing before it beats it.
  claim if is_valid_order {
    every at, item in items {
      result.is_record(at)
        == (not is_gap(item) and is_neighbor_before(items, is_better, ties, at, none))
    }
  }

  // In its territory, an item is better than all before it, and no worse than any after it.
  claim if is_valid_order {
    every at in 0..items.size { is_first_best(items, is_better, at, result.territory(at)) }
  }

  // Those are the promises to a user. The rest are only for a tally that carries on from this scan.
  claim if is_valid_order { result.are_right_for(items, is_better, ties) }
  claim result.have_the_gaps_of(items, is_gap)
  claim compare.calls.size + result.comparisons_saved() <= 3 * items.size

  if items.first() is some(first) { refuse_unless_strict(first, is_better) }

  Extents { reigns, territories } = find_extents(items, is_better, ties)
  shortcuts = find_shortcuts(territories)
  Standings { size: items.size, reigns, territories, shortcuts, gaps: items.map(is_gap) }
}

// The position of the nearest earlier item that beats this one.
pub fn Standings.before(self, at: Size) -> Size? {
  require at < @size

  start = @reigns[at].start
  if start > 0 { start - 1 } else { none }
}

// The position of the nearest later item that beats this one.
pub fn Standings.after(self, at: Size) -> Size? {
  require at < @size

  end = @reigns[at].end
  if end < @size { end } else { none }
}

// The stretch that this item dominates: the longest one around it in which no other item beats it.
pub fn Standings.reign(self, at: Size) -> Stretch {
  require at < @size

  claim result.start == (@before(at) else -1) + 1 and result.end == (@after(at) else @size)

  @reigns[at].cut_at(@size)
}

// The positions of the items that nothing earlier beats, apart from gaps, in order. With
// :ties_count a record has to better the one before it, and with :ties_ignored it may equal it.
pub fn Standings.records(self) -> List<Size> {
  claim every at in result { at < @size and @is_record(at) }
  claim every at in 0..@size {
    if @is_record(at) { result.has(at) }
  }

  claim every next in 1..result.size { result[next - 1] < result[next] }

  var records = List<Size>()
  for at in 0..@size {
    if @is_record(at) { records.push(at) }
  }

  records
}

pub fn Standings.is_record(self, at: Size) -> Bool {
  require at < @size

  claim result == (@before(at) is none and not @has_gap_at(at))

  @reigns[at].start == 0 and not @gaps[at]
}

// The unbroken runs of records, in order. A record that stands alone is a streak of one.
pub fn Standings.record_streaks(self) -> List<Stretch> {
  // The streaks hold all the records and nothing else, and no two of them touch.
  claim every streak in result { streak.start < streak.end <= @size }
  claim every streak in result {
    every at in streak.start..streak.end { @is_record(at) }
  }

  claim every at in 0..@size {
    if @is_record(at) {
      any streak in result { streak.start <= at < streak.end }
    }
  }

  claim every next in 1..result.size { result[next - 1].end < result[next].start }

  var streaks = List<Stretch>()
  for at in 0..@size {
    invariant every streak in streaks { streak.start < streak.end <= at }

    if not @is_record(at) { continue }
    if streaks.last()?.end == at {
      streaks[streaks.size - 1].end = at + 1
    } else {
      streaks.push(Stretch { start: at, end: at + 1 })
    }
  }

  streaks
}

// The positions of the items that nothing later beats, in order.
pub fn Standings.unbeaten(self) -> List<Size> {
  claim every at in result { at < @size and @after(at) is none }
  claim every at in 0..@size {
    if @after(at) is none { result.has(at) }
  }

  claim every next in 1..result.size { result[next - 1] < result[next] }

  var unbeaten = List<Size>()
  for at in 0..@size {
    if @after(at) is none { unbeaten.push(at) }
  }

  unbeaten
}

// The longest stretch that this item leads. It leads exactly the stretches inside this one that
// include it. A stretch is led by the earliest of its best items, whatever the rule for ties, since
// going by reigns would credit a tied stretch twice or not at all.
pub fn Standings.territory(self, at: Size) -> Stretch {
  require at < @size

  claim result.start <= at < result.end <= @size

  @territories[at].cut_at(@size)
}

// How many stretches this item leads. Over a list of n items, these add up to n * (n + 1) / 2.
pub fn Standings.stretches_led(self, at: Size) -> i128 {
  require at < @size

  claim result == @count_led(at)

  proof count_is_product(self, at)
  territory = @territory(at)
  i128(at + 1 - territory.start) * (territory.end - at)
}

// The position of the item that leads a stretch, which mustn't be empty. Its time is at most in
// proportion to the logarithm of the list's length, however often the lead changes.
pub fn Standings.leader(self, stretch: Stretch) -> Size {
  require stretch.start < stretch.end <= @size

  claim terminates

  // Its steps grow only with the number of binary digits in the list's length.
  claim Standings.descend.calls.size <= 6 * @size.bit_width() + 6

  // Every stretch has exactly one leader, even if the comparison wasn't a valid order.
  claim stretch.start <= result < stretch.end
  claim every at in 0..@size { @leads(at, stretch) == (at == result) }

  // The search closes in from both ends. The late side has the shortcuts, and so sets the bound.
  // The early side follows each change of lead, which is far quicker if there are few.
  var early = stretch.start, late = stretch.end - 1
  proof steps_are_few(self, late, stretch.start)

  // A plain `loop` would give the same answers. But `stet add` reads no claims, and would warn each
  // importer that it may not end.
  for passed in stretch.start..stretch.end {
    invariant passed <= early < stretch.end and @territories[early].start <= stretch.start
    invariant stretch.start <= late < stretch.end <= @territories[late].end
    invariant Standings.descend.calls.size + @steps(late, stretch.start)
      == @steps(stretch.end - 1, stretch.start)

    if @territories[early].end >= stretch.end { break }
    if @territories[late].start <= stretch.start { return late }
    early = @territories[early].end
    late = @descend(late, stretch.start)
  }

  early
}

// The claims above are written in terms of these definitions.

pub spec fn Standings.has_gap_at(self, at: Int) -> Bool { 0 <= at < @size and @gaps[at] }

// The stretch includes the item, and lies inside its territory.
pub spec fn Standings.leads(self, at: Size, stretch: Stretch) -> Bool {
  at < @size and @territory(at).start <= stretch.start <= at < stretch.end <= @territory(at).end
}

// How many stretches the item leads, found by trying every start with every end.
pub spec fn Standings.count_led(self, at: Int) -> Int {
  range_list(0, @size).sum(start => @count_led_from(at, start))
}

pub spec fn Standings.count_led_from(self, at: Int, start: Int) -> Int {
  range_list(0, @size + 1).sum(end => @credit(at, start, end))
}

// It's 1 if these are the bounds of a stretch that the item leads, and otherwise 0.
pub spec fn Standings.credit(self, at: Int, start: Int, end: Int) -> Int {
  if 0 <= start <= at < end <= @size and @leads(at, Stretch { start, end }) { 1 } else { 0 }
}

pub spec fn does_beat<T: Exact>(a: T, b: T, is_better: fn(T, T) -> Bool, ties: Ties) -> Bool {
  match ties {
    :ties_count => not is_better(b, a)
    :ties_ignored => is_better(a, b)
  }
}

pub spec fn is_neighbor_before<T: Exact>(
  items: [T],
  is_better: fn(T, T) -> Bool,
  ties: Ties,
  at: Int,
  neighbor: Size?,
) -> Bool {
  0 <= at < items.size
    and (if neighbor is some(found) {
      found < at and does_beat(items[found], items[at], is_better, ties)
    })
    and every between in (neighbor else -1) + 1..at {
      not does_beat(items[between], items[at], is_better, ties)
    }
}

pub spec fn is_neighbor_after<T: Exact>(
  items: [T],
  is_better: fn(T, T) -> Bool,
  ties: Ties,
  at: Int,
  neighbor: Size?,
) -> Bool {
  0 <= at < items.size
    and (if neighbor is some(found) {
      at < found < items.size and does_beat(items[found], items[at], is_better, ties)
    })
    and every between in at + 1..(neighbor else items.size) {
      not does_beat(items[between], items[at], is_better, ties)
    }
}

pub spec fn is_first_best<T: Exact>(
  items: [T],
  is_better: fn(T, T) -> Bool,
  at: Int,
  stretch: Stretch,
) -> Bool {
  stretch.start <= at < stretch.end <= items.size
    and (every earlier in stretch.start..at { is_better(items[at], items[earlier]) })
    and every later in at + 1..stretch.end { not is_better(items[later], items[at]) }
}
