// The pass with a stack that finds each item's reign and territory. It makes all the comparisons.

part of beats

// The end that's stored for a reign or a territory that no item has ended yet. It stays right
// however many more items come.
const no_end: Size = Size.largest()

// The position of an item on the stack, or -1 for the floor that the stack stands on.
type Link = Int where -1 <= it < no_end

data Extents { reigns: List<Stretch>, territories: List<Stretch> }

// The pass over the items, which is all of a scan that largest_block needs.
fn find_extents<T>(items: [T], is_better: fn(T, T) -> Bool, ties: Ties) -> Extents {
  spec is_valid_order = is_strict_weak_order(items, is_better)

  // The first item needs no comparison here, which leaves room for scan's own.
  claim compare.calls.size + stack_size(result.territories) <= max(0, 3 * items.size - 1)

  claim result.reigns.size == items.size and result.territories.size == items.size
  claim are_extents(result.reigns, result.territories, items.size)
  claim if is_valid_order {
    follow_the_order(items, is_better, ties, result.reigns, result.territories)
  }

  var reigns = List<Stretch>(), territories = List<Stretch>()
  reigns.reserve(items.size)
  territories.reserve(items.size)
  for at in 0..items.size {
    invariant compare.calls.size + stack_size(territories) <= max(0, 3 * at - 1)

    // The answers are right for the items so far, which is why a tally can carry on from any point.
    invariant if is_valid_order {
      follow_the_order(items, is_better, ties, reigns, territories)
    }

    place(items, at, is_better, ties, edit reigns, edit territories)
  }

  Extents { reigns, territories }
}

// Gives the next item its reign and its territory, and ends those of the items that it beats.
//
// The items that nothing later has bettered yet form a stack, in which none is better than the one
// below it. That needs no list of its own: its top is the latest item, and each one's territory
// begins just past the item below it.
fn place<T>(
  items: [T],
  at: Size,
  is_better: fn(T, T) -> Bool,
  ties: Ties,
  edit reigns: List<Stretch>,
  edit territories: List<Stretch>,
) {
  require at < items.size, reigns.size == at, territories.size == at
  proved require are_extents(reigns, territories, at)

  spec was_right_so_far = is_strict_weak_order(items, is_better)
    and follow_the_order(items, is_better, ties, old reigns, old territories)

  // Each comparison but two takes an item off the stack.
  claim compare.calls.size + stack_size(territories)
    <= stack_size(old territories) + if at == 0 { 1 } else { 3 }

  claim reigns.size == at + 1 and territories.size == at + 1
  claim are_extents(reigns, territories, at + 1)
  claim carry_on(reigns, old reigns) and carry_on(territories, old territories)
  claim if was_right_so_far {
    follow_the_order(items, is_better, ties, reigns, territories)
  }

  earlier = items[..at]
  var top = at - 1

  // This is a `for` so that a caller under `must terminate` can see that it ends, without claims.
  for taken in 0..at {
    invariant top < at - taken
    invariant compare.calls.size + stack_size(territories) <= stack_size(old territories)
    invariant reigns.size == at and territories.size == at
    invariant are_extents(reigns, territories, at + 1)
      and is_stack_cleared_from(territories, top + 1)
    invariant carry_on(reigns, old reigns) and carry_on(territories, old territories)
    invariant every below in 0..top + 1 { reigns[below].end != at }
    invariant if was_right_so_far {
      follow_the_order(items, is_better, ties, reigns, territories)
    }

    invariant if was_right_so_far {
      every passed in top + 1..at { is_better(items[at], items[passed]) }
    }

    rival = earlier.get(top) else break
    if not compare(items[at], rival, is_better) { break }
    reigns[top].end = min(reigns[top].end, at)  // A tie may have ended it already.
    territories[top].end = at
    top = territories[top].start - 1
  }

  reigns.push(Stretch { start: top + 1, end: no_end })
  territories.push(Stretch { start: top + 1, end: no_end })

  // If the top isn't better than this item either, then they tie.
  if earlier.get(top) is some(rival) and not compare(rival, items[at], is_better) {
    match ties {
      :ties_count => reigns[top].end = min(reigns[top].end, at)
      :ties_ignored => reigns[at].start = reigns[top].start
    }
  }
}

// A stored stretch, as it stands in a list of this size.
fn Stretch.cut_at(self, size: Size) -> Stretch { Stretch { start: @start, end: min(@end, size) } }

// Every comparison is made through here, so that claims can count them.
fn compare<T>(a: T, b: T, is_better: fn(T, T) -> Bool) -> Bool { is_better(a, b) }

// This is the only panic of a scan's own, or an addition's. It has a name so that a claim can allow
// just this one. Keep the condition in here with it, or a caller under `must not panic` can't rule
// the panic out.
fn refuse_unless_strict<T>(item: T, is_better: fn(T, T) -> Bool) {
  claim not is_better(item, item)

  if compare(item, item, is_better) {
    panic("the comparison has to be strict, like > and not >=. Pass :ties_count to make ties count")
  }
}
