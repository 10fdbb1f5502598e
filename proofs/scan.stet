// What stays true as a scan goes along. None of this is compiled.

part of beats

// What's true of the reigns and territories once this many items have come, under any comparison.
spec fn are_extents(reigns: [Stretch], territories: [Stretch], size: Int) -> Bool {
  reigns.size == territories.size
    and surround_their_items(reigns, size)
    and surround_their_items(territories, size)
    and never_overlap(territories)
    and are_taken_over(territories)
    and are_stacked(territories)
    and end_on_the_stack(reigns, territories)
}

// Each stretch includes its own item, and if it has been ended, it was by one of this many items.
spec fn surround_their_items(stretches: [Stretch], size: Int) -> Bool {
  every at, stretch in stretches {
    stretch.start <= at < stretch.end and (stretch.end < size or stretch.end == no_end)
  }
}

// No two items are each in the other's territory, so no stretch has two leaders.
spec fn never_overlap(territories: [Stretch]) -> Bool {
  every later in 0..territories.size {
    every at in territories[later].start..later { territories[at].end <= later }
  }
}

// The item that ends a territory takes all of it over, so no stretch is left without a leader.
spec fn are_taken_over(territories: [Stretch]) -> Bool {
  every later in 0..territories.size {
    every at in 0..later {
      if territories[at].end == later { territories[later].start <= territories[at].start }
    }
  }
}

// The item just before a territory is below its owner on the stack, so it lasts at least as long.
spec fn are_stacked(territories: [Stretch]) -> Bool {
  every at in 0..territories.size {
    every below in 0..at {
      if territories[at].start == below + 1 { territories[at].end <= territories[below].end }
    }
  }
}

// A reign ends no later than its territory, and only an item that got down to it can end it.
spec fn end_on_the_stack(reigns: [Stretch], territories: [Stretch]) -> Bool {
  reigns.size == territories.size and every at, reign in reigns {
    reign.end <= territories[at].end
      and if reign.end < territories.size { territories[reign.end].start <= at + 1 }
  }
}

// The item that's being placed has cleared the stack from `start` on, and has gone no further.
spec fn is_stack_cleared_from(territories: [Stretch], start: Int) -> Bool {
  next = territories.size
  0 <= start <= next
    and (start == 0 or territories[start - 1].end == no_end)
    and (every at in start..next { territories[at].end <= next })
    and every territory in territories { territory.end != next or start <= territory.start }
}

// All that the next item does to the earlier stretches is to end some that were open.
spec fn carry_on(stretches: [Stretch], earlier: [Stretch]) -> Bool {
  earlier.size <= stretches.size and every at, was in earlier {
    stretches[at].start == was.start
      and (stretches[at].end == was.end
        or (was.end == no_end and stretches[at].end == earlier.size))
  }
}

spec fn stack_size(territories: [Stretch]) -> Int {
  territories.count(territory => territory.end == no_end)
}

// The reigns and territories are right for the items that have been placed. A tie stops a territory
// on its way back, but not on its way forward.
spec fn follow_the_order<T: Exact>(
  items: [T],
  is_better: fn(T, T) -> Bool,
  ties: Ties,
  reigns: [Stretch],
  territories: [Stretch],
) -> Bool {
  reach_back(items, is_better, ties, reigns)
    and reach_forward(items, is_better, ties, reigns)
    and reach_back(items, is_better, :ties_count, territories)
    and reach_forward(items, is_better, :ties_ignored, territories)
}

// Each stretch begins just after the nearest earlier item that beats its own.
spec fn reach_back<T: Exact>(
  items: [T],
  is_better: fn(T, T) -> Bool,
  ties: Ties,
  stretches: [Stretch],
) -> Bool {
  every at, stretch in stretches {
    stretch.start <= at < items.size
      and (stretch.start == 0 or does_beat(items[stretch.start - 1], items[at], is_better, ties))
      and every between in stretch.start..at {
        not does_beat(items[between], items[at], is_better, ties)
      }
  }
}

// Each stretch ends at the nearest later item that beats its own, if one has been seen.
spec fn reach_forward<T: Exact>(
  items: [T],
  is_better: fn(T, T) -> Bool,
  ties: Ties,
  stretches: [Stretch],
) -> Bool {
  stretches.size <= items.size and every at, stretch in stretches {
    at < stretch.end
      and (stretch.end >= items.size or does_beat(items[stretch.end], items[at], is_better, ties))
      and every between in at + 1..min(stretch.end, stretches.size) {
        not does_beat(items[between], items[at], is_better, ties)
      }
  }
}

// The items settle the reigns and the territories, and those settle the shortcuts.
internal proof fn only_one_is_right<T: Exact>(
  a: Standings,
  b: Standings,
  items: [T],
  is_better: fn(T, T) -> Bool,
  ties: Ties,
  is_gap: fn(T) -> Bool,
) {
  require a.size == items.size, a.are_right_for(items, is_better, ties)
  require b.size == items.size, b.are_right_for(items, is_better, ties)
  require a.have_the_gaps_of(items, is_gap), b.have_the_gaps_of(items, is_gap)

  claim identical(a, b)

  shortcuts_agree(a, b, a.size)
}
