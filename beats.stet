// Finds, for each item in a list, the nearest one on either side that beats it.

pub module

part blocks, tally, proofs/blocks, proofs/credits, proofs/scan, proofs/shortcuts

must only panic explicitly

// Whether an item is beaten by one that only ties with it.
pub type Ties = ties_count | ties_ignored

// The consecutive positions from start up to, but not including, end.
pub data Stretch { start: Size, end: Size }

// The end that's stored for a reign or a territory that no item has ended yet. It stays right
// however many more items come.
const no_end: Size = Size.largest()

// The position of an item on the stack, or -1 for the floor that the stack stands on.
type Link = Int where -1 <= it < no_end

// What a scan found. It holds positions and no items, so it can outlive the list.
pub type Standings {
  pub readonly size: Size,
  // For each item, all that lies between its two neighbors.
  reigns: List<Stretch>,
  // For each item, the longest stretch that it leads.
  territories: List<Stretch>,
  // For each item, one that was some way below it on the stack.
  shortcuts: List<Link>,
  // For each item, whether the caller said that it's a gap.
  gaps: List<Bool>,
} where reigns.size == territories.size == shortcuts.size == gaps.size == size
  claim are_extents(@reigns, @territories, @size)
  claim are_shortcuts(@shortcuts, @territories)

// Finds every item's neighbors in one pass. is_better(a, b) says whether a is strictly better than
// b, and two items tie if neither is better. It has to be an order that a sort would accept, so
// compare with > or <, and leave it to `ties` to say what happens to equal items. It panics if the
// first item is better than itself, as it is under >= or <=, and looks for no other invalid order.
//
// is_gap says which items have no reading. Those are never records, and nothing else depends on it.
pub fn scan<T>(
  items: [T],
  is_better: fn(T, T) -> Bool,
  ties: Ties,
  is_gap: fn(T) -> Bool = never_a_gap,
) -> Standings {
  spec is_order = is_strict_weak_order(items, is_better)

  claim terminates
  claim result.size == items.size
  claim result.have_the_gaps_of(items, is_gap)

  // It makes at most three comparisons for each item, whatever they answer.
  claim compare.calls.size <= 3 * items.size
  claim compare.calls.size + result.comparisons_saved() <= 3 * items.size

  // A neighbor beats its item, and nothing between them does. If there's none, nothing does.
  claim if is_order {
    every at in 0..items.size {
      is_neighbor_before(items, is_better, ties, at, result.before(at))
        and is_neighbor_after(items, is_better, ties, at, result.after(at))
    }
  }

  // An item is a record exactly when it isn't a gap, and nothing before it beats it.
  claim if is_order {
    every at, item in items {
      result.is_record(at)
        == (not is_gap(item) and is_neighbor_before(items, is_better, ties, at, none))
    }
  }

  // In its territory, an item is better than all before it, and no worse than any after it.
  claim if is_order {
    every at in 0..items.size { is_first_best(items, is_better, at, result.territory(at)) }
  }

  // A tally that starts from a history relies on these.
  claim if is_order { result.are_right_for(items, is_better, ties) }
  claim items.size == 0 or not is_better(items[0], items[0])

  if items.first() is some(first) { refuse_unless_strict(first, is_better) }

  Extents { reigns, territories } = find_extents(items, is_better, ties)
  shortcuts = find_shortcuts(territories)
  Standings { size: items.size, reigns, territories, shortcuts, gaps: items.map(is_gap) }
}

data Extents { reigns: List<Stretch>, territories: List<Stretch> }

// The pass over the items, which is all of a scan that largest_block needs.
fn find_extents<T>(items: [T], is_better: fn(T, T) -> Bool, ties: Ties) -> Extents {
  spec is_order = is_strict_weak_order(items, is_better)

  // The first item needs no comparison here, which leaves room for scan's own.
  claim compare.calls.size <= max(0, 3 * items.size - 1)
  claim compare.calls.size + stack_size(result.territories) <= max(0, 3 * items.size - 1)

  claim result.reigns.size == items.size and result.territories.size == items.size
  claim are_extents(result.reigns, result.territories, items.size)
  claim if is_order {
    follow_the_order(items, is_better, ties, result.reigns, result.territories)
  }

  var reigns = List<Stretch>(), territories = List<Stretch>()
  reigns.reserve(items.size)
  territories.reserve(items.size)
  for at in 0..items.size {
    invariant compare.calls.size + stack_size(territories) <= max(0, 3 * at - 1)

    // The answers are right for the items so far, which is why a tally can carry on from any point.
    invariant if is_order {
      follow_the_order(items, is_better, ties, reigns, territories)
    }

    place(items, at, is_better, ties, edit reigns, edit territories)
  }

  Extents { reigns, territories }
}

// Gives the next item its reign and its territory, and ends those of the items that it beats.
//
// The items that nothing later has bettered yet form a stack, in which none is better than the one
// below it. That needs no list of its own: its top is the latest item, and each one's territory
// begins just past the item below it.
fn place<T>(
  items: [T],
  at: Size,
  is_better: fn(T, T) -> Bool,
  ties: Ties,
  edit reigns: List<Stretch>,
  edit territories: List<Stretch>,
) {
  require at < items.size, reigns.size == at, territories.size == at
  proved require are_extents(reigns, territories, at)

  spec is_in_order = is_strict_weak_order(items, is_better)
    and follow_the_order(items, is_better, ties, old reigns, old territories)

  // Each comparison but two takes an item off the stack.
  claim compare.calls.size + stack_size(territories)
    <= stack_size(old territories) + if at == 0 { 1 } else { 3 }

  claim reigns.size == at + 1 and territories.size == at + 1
  claim are_extents(reigns, territories, at + 1)
  claim carry_on(reigns, old reigns) and carry_on(territories, old territories)
  claim if is_in_order {
    follow_the_order(items, is_better, ties, reigns, territories)
  }

  earlier = items[..at]
  var top = at - 1

  // This is a `for` so that a caller under `must terminate` can see that it ends, without claims.
  for taken in 0..at {
    invariant top < at - taken
    invariant compare.calls.size + stack_size(territories) <= stack_size(old territories)
    invariant reigns.size == at and territories.size == at
    invariant are_extents(reigns, territories, at + 1) and are_ended_from(territories, top + 1)
    invariant carry_on(reigns, old reigns) and carry_on(territories, old territories)
    invariant every below in 0..top + 1 { reigns[below].end != at }
    invariant if is_in_order {
      follow_the_order(items, is_better, ties, reigns, territories)
    }

    invariant if is_in_order {
      every passed in top + 1..at { is_better(items[at], items[passed]) }
    }

    rival = earlier.get(top) else break
    if not compare(items[at], rival, is_better) { break }
    reigns[top].end = min(reigns[top].end, at)  // A tie may have ended it already.
    territories[top].end = at
    top = territories[top].start - 1
  }

  reigns.push(Stretch { start: top + 1, end: no_end })
  territories.push(Stretch { start: top + 1, end: no_end })

  // If the top isn't better than this item either, then they tie.
  if earlier.get(top) is some(rival) and not compare(rival, items[at], is_better) {
    match ties {
      :ties_count => reigns[top].end = min(reigns[top].end, at)
      :ties_ignored => reigns[at].start = reigns[top].start
    }
  }
}

// A stored stretch, as it stands in a list of this size.
fn Stretch.cut_at(self, size: Size) -> Stretch { Stretch { start: @start, end: min(@end, size) } }

fn find_shortcuts(territories: [Stretch]) -> List<Link> {
  proved require surround_their_items(territories, territories.size) and are_stacked(territories)

  claim result.size == territories.size
  claim are_shortcuts(result, territories)

  var shortcuts = List<Link>.filled(territories.size, -1)
  for at in 0..territories.size { set_shortcut(edit shortcuts, at, territories) }

  shortcuts
}

// An item's shortcut goes to the one below it on the stack, and then along the next two shortcuts
// as well, unless the second is at least twice as long as the first. In a falling list their
// lengths are 1, 3, 7, 15 and so on. These are skew-binary jump pointers, but measured in
// positions, so no depths are stored. They point backward, so later items never change them.
fn set_shortcut(edit shortcuts: [Link], at: Size, territories: [Stretch]) {
  require at < shortcuts.size, shortcuts.size == territories.size
  proved require surround_their_items(territories, territories.size) and are_stacked(territories)
  proved require are_shortcuts(shortcuts[..at], territories)

  claim are_shortcuts(shortcuts[..at + 1], territories)

  below = territories[at].start - 1

  // Choosing a value and storing it once makes a scan of a falling list a third slower.
  shortcuts[at] = below
  if shortcuts.get(below) is some(middle)
      and shortcuts.get(middle) is some(far)
      and middle - far < 2 * (below - middle) {
    shortcuts[at] = far
  }
}

// Carries a scan on by one item, which is the last of these.
fn Standings.extend<T>(
  edit self,
  items: [T],
  is_better: fn(T, T) -> Bool,
  ties: Ties,
  is_gap: fn(T) -> Bool,
) {
  require items.size == @size + 1

  claim @size == items.size
  claim @gaps == old @gaps + [is_gap(items[old @size])]
  claim @only_end_reigns_of(old self)
  claim compare.calls.size + @comparisons_saved() <= (old self).comparisons_saved() + 3
  claim if is_strict_weak_order(items, is_better)
      and (old self).are_right_for(items, is_better, ties) {
    @are_right_for(items, is_better, ties)
  }

  at = @size
  if at == 0 { refuse_unless_strict(items[at], is_better) }

  place(items, at, is_better, ties, edit @reigns, edit @territories)
  proof shortcuts_last(@shortcuts, old @territories, @territories)
  @shortcuts.push(-1)
  set_shortcut(edit @shortcuts, at, @territories)
  @gaps.push(is_gap(items[at]))
  @size = items.size
}

// Every comparison is made through here, so that claims can count them.
fn compare<T>(a: T, b: T, is_better: fn(T, T) -> Bool) -> Bool { is_better(a, b) }

// This is the only panic of a scan's own, or an addition's. It has a name so that a claim can allow
// just this one. Keep the condition in here with it, or a caller under `must not panic` can't rule
// the panic out.
fn refuse_unless_strict<T>(item: T, is_better: fn(T, T) -> Bool) {
  claim not is_better(item, item)

  if compare(item, item, is_better) {
    panic("the comparison has to be strict, like > and not >=. Pass :ties_count to make ties count")
  }
}

// A comparison for scan, under which the greater item wins. It panics if it reaches a NaN before
// the order is settled, since that would silently spoil the answers for the items around it.
pub fn greater<T: Ordered>(a: T, b: T) -> Bool {
  // Both > and <= stop at the first parts that aren't equal, and are false if one is a NaN. The
  // last test changes no answer, but lets a release drop the whole line if T has no floats.
  require a > b or a <= b or (a == a and b == b)

  a > b
}

// The same, but the lesser item wins.
pub fn lesser<T: Ordered>(a: T, b: T) -> Bool {
  require a < b or a >= b or (a == a and b == b)

  a < b
}

// Like greater, for readings that may be missing. Any real reading beats a gap, and two gaps tie.
// A NaN isn't a gap. Beside one it panics wherever it is, so all of that reading is looked through.
pub fn greater_with_gaps<T: Ordered>(a: T?, b: T?) -> Bool {
  require (a is some(x) and b is some(y) and (x > y or x <= y)) or (a == a and b == b)

  reading = a else return false
  rival = b else return true
  reading > rival
}

// The same, but the lesser reading wins. A gap still loses.
pub fn lesser_with_gaps<T: Ordered>(a: T?, b: T?) -> Bool {
  require (a is some(x) and b is some(y) and (x < y or x >= y)) or (a == a and b == b)

  reading = a else return false
  rival = b else return true
  reading < rival
}

// An is_gap for optional readings. The comparisons above can't keep a gap that opens a series out
// of the records, since there's nothing before it to beat it.
pub fn is_missing<T>(reading: T?) -> Bool { reading is none }

// The default is_gap.
pub fn never_a_gap<T>(_item: T) -> Bool { false }

// The position of the nearest earlier item that beats this one.
pub fn Standings.before(self, at: Size) -> Size? {
  require at < @size

  start = @reigns[at].start
  if start > 0 { start - 1 } else { none }
}

// The position of the nearest later item that beats this one.
pub fn Standings.after(self, at: Size) -> Size? {
  require at < @size

  end = @reigns[at].end
  if end < @size { end } else { none }
}

// The stretch that this item dominates: the longest one around it in which no other item beats it.
pub fn Standings.reign(self, at: Size) -> Stretch {
  require at < @size

  claim result.start == (@before(at) else -1) + 1 and result.end == (@after(at) else @size)

  @reigns[at].cut_at(@size)
}

// The positions of the items that nothing earlier beats, apart from gaps, in order. With
// :ties_count a record has to better the one before it, and with :ties_ignored it may equal it.
pub fn Standings.records(self) -> List<Size> {
  claim every at in result { at < @size and @is_record(at) }
  claim every at in 0..@size {
    if @is_record(at) { result.has(at) }
  }

  claim every next in 1..result.size { result[next - 1] < result[next] }

  var records = List<Size>()
  for at in 0..@size {
    if @is_record(at) { records.push(at) }
  }

  records
}

pub fn Standings.is_record(self, at: Size) -> Bool {
  require at < @size

  claim result == (@before(at) is none and not @has_gap_at(at))

  @reigns[at].start == 0 and not @gaps[at]
}

// The unbroken runs of records, in order. A record that stands alone is a streak of one.
pub fn Standings.record_streaks(self) -> List<Stretch> {
  // The streaks hold all the records and nothing else, and no two of them touch.
  claim every streak in result { streak.start < streak.end <= @size }
  claim every streak in result {
    every at in streak.start..streak.end { @is_record(at) }
  }

  claim every at in 0..@size {
    if @is_record(at) {
      any streak in result { streak.start <= at < streak.end }
    }
  }

  claim every next in 1..result.size { result[next - 1].end < result[next].start }

  var streaks = List<Stretch>()
  for at in 0..@size {
    invariant every streak in streaks { streak.start < streak.end <= at }

    if not @is_record(at) { continue }
    if streaks.last()?.end == at {
      streaks[streaks.size - 1].end = at + 1
    } else {
      streaks.push(Stretch { start: at, end: at + 1 })
    }
  }

  streaks
}

// The positions of the items that nothing later beats, in order.
pub fn Standings.unbeaten(self) -> List<Size> {
  claim every at in result { at < @size and @after(at) is none }
  claim every at in 0..@size {
    if @after(at) is none { result.has(at) }
  }

  claim every next in 1..result.size { result[next - 1] < result[next] }

  var unbeaten = List<Size>()
  for at in 0..@size {
    if @after(at) is none { unbeaten.push(at) }
  }

  unbeaten
}

// The longest stretch that this item leads. It leads exactly the stretches inside this one that
// include it. A stretch is led by the earliest of its best items, whatever the rule for ties, since
// going by reigns would credit a tied stretch twice or not at all.
pub fn Standings.territory(self, at: Size) -> Stretch {
  require at < @size

  claim result.start <= at < result.end <= @size

  @territories[at].cut_at(@size)
}

// How many stretches this item leads. Over a list of n items, these add up to n * (n + 1) / 2.
pub fn Standings.stretches_led(self, at: Size) -> i128 {
  require at < @size

  claim result == @count_led(at)

  proof count_is_product(self, at)
  territory = @territory(at)
  i128(at + 1 - territory.start) * (territory.end - at)
}

// The position of the item that leads a stretch, which mustn't be empty. Its time is at most in
// proportion to the logarithm of the list's length, however often the lead changes.
pub fn Standings.leader(self, stretch: Stretch) -> Size {
  require stretch.start < stretch.end <= @size

  claim terminates

  // Its steps grow only with the number of binary digits in the list's length.
  claim Standings.descend.calls.size <= 6 * @size.bit_width() + 6

  // Every stretch has exactly one leader, even if the comparison wasn't a valid order.
  claim stretch.start <= result < stretch.end
  claim every at in 0..@size { @leads(at, stretch) == (at == result) }

  // The search closes in from both ends. The late side has the shortcuts, and so sets the bound.
  // The early side follows each change of lead, which is far quicker if there are few.
  var early = stretch.start, late = stretch.end - 1
  proof steps_are_few(self, late, stretch.start)

  // This is a `for` so that adding the package can see that it ends, without claims.
  for passed in stretch.start..stretch.end {
    invariant passed <= early < stretch.end and @territories[early].start <= stretch.start
    invariant stretch.start <= late < stretch.end <= @territories[late].end
    invariant Standings.descend.calls.size + @steps(late, stretch.start)
      == @steps(stretch.end - 1, stretch.start)

    if @territories[early].end >= stretch.end { break }
    if @territories[late].start <= stretch.start { return late }
    early = @territories[early].end
    late = @descend(late, stretch.start)
  }

  early
}

// One step down the stack: the shortcut if it doesn't pass the start, or else the item below.
fn Standings.descend(self, at: Size, start: Size) -> Link {
  require at < @size

  if @shortcuts[at] >= start { @shortcuts[at] } else { @territories[at].start - 1 }
}

// The claims above are written in terms of these definitions.

// These standings are right for as many of the items as they cover.
pub spec fn Standings.are_right_for<T: Exact>(
  self,
  items: [T],
  is_better: fn(T, T) -> Bool,
  ties: Ties,
) -> Bool {
  follow_the_order(items, is_better, ties, @reigns, @territories)
}

pub spec fn Standings.has_gap_at(self, at: Int) -> Bool { 0 <= at < @size and @gaps[at] }

pub spec fn Standings.have_the_gaps_of<T: Exact>(self, items: [T], is_gap: fn(T) -> Bool) -> Bool {
  every at, item in items { @has_gap_at(at) == is_gap(item) }
}

// An item keeps its later neighbor for good, and one that had none can only gain the next item.
pub spec fn Standings.only_end_reigns_of(self, earlier: Standings) -> Bool {
  earlier.size < @size and every at in 0..earlier.size {
    @after(at) == earlier.after(at) or (earlier.after(at) is none and @after(at) == earlier.size)
  }
}

// Each item saves one of its three comparisons for the later item that betters it.
pub spec fn Standings.comparisons_saved(self) -> Int { stack_size(@territories) }

// The stretch includes the item, and lies inside its territory.
pub spec fn Standings.leads(self, at: Size, stretch: Stretch) -> Bool {
  at < @size and @territory(at).start <= stretch.start <= at < stretch.end <= @territory(at).end
}

// How many stretches the item leads, found by trying every start with every end.
pub spec fn Standings.count_led(self, at: Int) -> Int {
  range_list(0, @size).sum(start => @count_led_from(at, start))
}

pub spec fn Standings.count_led_from(self, at: Int, start: Int) -> Int {
  range_list(0, @size + 1).sum(end => @credit(at, start, end))
}

// It's 1 if these are the bounds of a stretch that the item leads, and otherwise 0.
pub spec fn Standings.credit(self, at: Int, start: Int, end: Int) -> Int {
  if 0 <= start <= at < end <= @size and @leads(at, Stretch { start, end }) { 1 } else { 0 }
}

pub spec fn does_beat<T: Exact>(a: T, b: T, is_better: fn(T, T) -> Bool, ties: Ties) -> Bool {
  match ties {
    :ties_count => not is_better(b, a)
    :ties_ignored => is_better(a, b)
  }
}

pub spec fn is_neighbor_before<T: Exact>(
  items: [T],
  is_better: fn(T, T) -> Bool,
  ties: Ties,
  at: Int,
  neighbor: Size?,
) -> Bool {
  0 <= at < items.size
    and (if neighbor is some(found) {
      found < at and does_beat(items[found], items[at], is_better, ties)
    })
    and every between in (neighbor else -1) + 1..at {
      not does_beat(items[between], items[at], is_better, ties)
    }
}

pub spec fn is_neighbor_after<T: Exact>(
  items: [T],
  is_better: fn(T, T) -> Bool,
  ties: Ties,
  at: Int,
  neighbor: Size?,
) -> Bool {
  0 <= at < items.size
    and (if neighbor is some(found) {
      at < found < items.size and does_beat(items[found], items[at], is_better, ties)
    })
    and every between in at + 1..(neighbor else items.size) {
      not does_beat(items[between], items[at], is_better, ties)
    }
}

pub spec fn is_first_best<T: Exact>(
  items: [T],
  is_better: fn(T, T) -> Bool,
  at: Int,
  stretch: Stretch,
) -> Bool {
  stretch.start <= at < stretch.end <= items.size
    and (every earlier in stretch.start..at { is_better(items[at], items[earlier]) })
    and every later in at + 1..stretch.end { not is_better(items[later], items[at]) }
}
