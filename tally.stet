// A scan that takes its items one at a time.

part of beats

// A closure can't be stored, so the comparison comes with each item. It has to be the same one.
pub type Tally<T> {
  // All the items so far, by position.
  pub readonly items: List<T>,
  pub readonly ties: Ties,
  // What a scan of those items would find. Ask it anything between additions, at no extra cost.
  pub readonly standings: Standings,
} where standings.size == items.size

// A tally with no items yet.
pub fn Tally.new(ties: Ties) -> Tally<T> {
  claim result.items.size == 0 and result.ties == ties

  standings = Standings { size: 0, reigns: [], territories: [], shortcuts: [] }
  Tally { items: [], ties, standings }
}

// A tally that's as if these items had been added in order. It refuses a comparison as scan does.
pub fn Tally.of(take history: List<T>, is_better: fn(T, T) -> Bool, ties: Ties) -> Tally<T> {
  claim terminates
  claim identical(result.items, old history) and result.ties == ties
  claim compare.calls.size + result.standings.comparisons_saved() <= 3 * result.items.size
  claim result.is_right_under(is_better)

  standings = scan(history, is_better, ties)
  Tally { items: history, ties, standings }
}

// Gives an item the next position. It panics if this is the first item, and is better than itself.
// One addition may be slow, but n of them take time in proportion to n.
pub fn Tally.add(edit self, take item: T, is_better: fn(T, T) -> Bool) {
  claim terminates
  claim identical(@items, old @items + [old item]) and @ties == old @ties
  claim compare.calls.size + @standings.comparisons_saved()
    <= (old @standings).comparisons_saved() + 3
  claim if (old self).is_right_under(is_better) { @is_right_under(is_better) }

  @items.push(item)
  @standings.extend(@items, is_better, @ties)
}

// A copy of the standings, which later additions don't change.
pub fn Tally.snapshot(self) -> Standings {
  claim identical(result, @standings)

  @standings
}

// The claims above are written in terms of these definitions.

// If this is a valid order for the items, the standings are right for them.
pub spec fn Tally.is_right_under(self, is_better: fn(T, T) -> Bool) -> Bool {
  not is_strict_weak_order(@items, is_better) or @standings.are_right_for(@items, is_better, @ties)
}
