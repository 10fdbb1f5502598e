// What stays true as a scan goes along. None of this is compiled.

part of beats

// Each stretch includes its own item, and stays inside a list of this size.
spec fn surround_their_items(stretches: [Stretch], size: Int) -> Bool {
  every at, stretch in stretches { stretch.start <= at < stretch.end <= size }
}

// No two items are each in the other's territory, so no stretch has two leaders.
spec fn never_overlap(territories: [Stretch]) -> Bool {
  every later in 0..territories.size {
    every at in territories[later].start..later { territories[at].end <= later }
  }
}

// The item that ends a territory takes all of it over, so no stretch is left without a leader.
spec fn leave_no_gap(territories: [Stretch]) -> Bool {
  every later in 0..territories.size {
    every at in 0..later {
      if territories[at].end == later { territories[later].start <= territories[at].start }
    }
  }
}

spec fn past_top(stack: [Size]) -> Int {
  if stack.size == 0 { 0 } else { stack[stack.size - 1] + 1 }
}

// The territories of the items on the stack are still open, and each begins just past the item
// below it. Those past the top have been closed, perhaps by the item that's being placed.
spec fn matches_stack(territories: [Stretch], stack: [Size], size: Int) -> Bool {
  next = territories.size
  surround_their_items(territories, size)
    and never_overlap(territories)
    and leave_no_gap(territories)
    and (every upper in 0..stack.size {
      every lower in 0..upper { stack[lower] < stack[upper] }
    })
    and (every depth, at in stack {
      at < next
        and territories[at].end == size
        and territories[at].start == if depth == 0 { 0 } else { stack[depth - 1] + 1 }
    })
    and (every at in past_top(stack)..next { territories[at].end <= next })
    and every territory in territories {
      territory.end == size
        or territory.end < next
        or (territory.end == next and past_top(stack) <= territory.start)
    }
}

// Each stretch begins just after the nearest earlier item that beats its own.
spec fn reach_back<T: Exact>(
  items: [T],
  is_better: fn(T, T) -> Bool,
  ties: Ties,
  stretches: [Stretch],
) -> Bool {
  every at, stretch in stretches {
    stretch.start <= at < items.size
      and (stretch.start == 0 or does_beat(items[stretch.start - 1], items[at], is_better, ties))
      and every between in stretch.start..at {
        not does_beat(items[between], items[at], is_better, ties)
      }
  }
}

// Each stretch ends at the nearest later item that beats its own, if one has been seen.
spec fn reach_forward<T: Exact>(
  items: [T],
  is_better: fn(T, T) -> Bool,
  ties: Ties,
  stretches: [Stretch],
) -> Bool {
  every at, stretch in stretches {
    at < stretch.end <= items.size
      and (stretch.end == items.size or does_beat(items[stretch.end], items[at], is_better, ties))
      and every between in at + 1..min(stretch.end, stretches.size) {
        not does_beat(items[between], items[at], is_better, ties)
      }
  }
}
