// Why leader can take shortcuts, and why it then needs few steps. None of this is compiled.

part of beats

spec fn are_shortcuts(shortcuts: [Link], territories: [Stretch]) -> Bool {
  go_down_the_stack(shortcuts, territories) and are_balanced(shortcuts, territories)
}

// Each shortcut goes back past its item's territory, to an item whose own lasts at least as long.
spec fn go_down_the_stack(shortcuts: [Link], territories: [Stretch]) -> Bool {
  shortcuts.size <= territories.size and every at, shortcut in shortcuts {
    shortcut < territories[at].start <= at
      and (shortcut == -1 or territories[at].end <= territories[shortcut].end)
  }
}

// Each shortcut goes to the item below its own, or else joins two of which the second is under
// twice as long as the first. The two that come after it can't be joined.
spec fn are_balanced(shortcuts: [Link], territories: [Stretch]) -> Bool {
  shortcuts.size <= territories.size and every at, shortcut in shortcuts {
    below = territories[at].start - 1
    not can_join(shortcuts, shortcut)
      and (shortcut == below
        or (can_join(shortcuts, below) and shortcut == shortcuts[shortcuts[below]]))
  }
}

spec fn can_join(shortcuts: [Link], at: Int) -> Bool {
  0 <= at < shortcuts.size
    and 0 <= shortcuts[at] < at
    and shortcuts[at] - shortcuts[shortcuts[at]] < 2 * (at - shortcuts[at])
}

// A new item can't get down to where a shortcut leads without passing where it begins.
proof fn shortcuts_last(shortcuts: [Link], earlier: [Stretch], territories: [Stretch]) {
  require shortcuts.size == earlier.size, territories.size == earlier.size + 1
  require are_shortcuts(shortcuts, earlier), surround_their_items(earlier, earlier.size)
  require carry_on(territories, earlier), never_overlap(territories), are_taken_over(territories)

  claim are_shortcuts(shortcuts, territories)
}

proof fn shortcuts_agree(a: Standings, b: Standings, end: Size) {
  require a.territories == b.territories, end <= a.size
  decreases end

  claim every at in 0..end { a.shortcuts[at] == b.shortcuts[at] }

  if end > 0 { shortcuts_agree(a, b, end - 1) }
}

// How many steps the late side of leader's search has left to take from here.
spec fn Standings.steps(self, at: Size, start: Size) -> Int {
  require start <= at < @size
  decreases at

  claim result >= 0

  if @territories[at].start > start { 1 + @steps(@descend(at, start), start) } else { 0 }
}

// How many shortcuts lead from here to the floor.
spec fn Standings.hops(self, at: Link) -> Int {
  require at < @size
  decreases at + 1

  claim result >= 0

  if at >= 0 { 1 + @hops(@shortcuts[at]) } else { 0 }
}

proof fn steps_are_few(standings: Standings, at: Size, start: Size) {
  require start <= at < standings.size

  claim standings.steps(at, start) <= 6 * standings.size.bit_width() + 6

  hops_are_few(standings, at)
  steps_from_afar(standings, at, start)
}

// A search takes shortcuts until it comes to one that would go too far.
proof fn steps_from_afar(standings: Standings, at: Size, start: Size) {
  require start <= at < standings.size
  decreases at

  claim standings.steps(at, start) <= standings.hops(at) + 5 * standings.size.bit_width() + 5

  shortcut = standings.shortcuts[at]
  if shortcut >= start {
    steps_from_afar(standings, shortcut, start)
  } else {
    steps_within_a_shortcut(standings, at, start)
  }
}

// Then it goes into one of the two that were joined to make that one. Going into the first adds a
// hop, and going into the second cuts the length by a third, so neither can happen often.
proof fn steps_within_a_shortcut(standings: Standings, at: Size, start: Size) {
  require start <= at < standings.size, standings.shortcuts[at] < start
  decreases at

  claim standings.steps(at, start) + standings.hops(at)
    <= standings.size.bit_width() + 1 + 2 * scale(at - standings.shortcuts[at])

  hops_are_few(standings, at)
  below = standings.territories[at].start - 1
  if below >= start {
    middle = standings.shortcuts[below]
    if middle < start {
      steps_within_a_shortcut(standings, below, start)
    } else {
      steps_within_a_shortcut(standings, middle, start)
    }
  }
}

// After the first shortcut from anywhere, each is at most half as long as the next.
proof fn hops_are_few(standings: Standings, at: Size) {
  require at < standings.size
  decreases at

  spec next = standings.shortcuts[at]
  spec limit = standings.size.bit_width() + 1
  claim standings.hops(at) <= limit
  claim if next >= 0 {
    standings.hops(next) + (next - standings.shortcuts[next]).bit_width() <= limit
  }

  if next >= 0 { hops_are_few(standings, next) }
}

// A logarithm that's fine enough to fall whenever a length is cut by a third.
spec fn scale(length: Size) -> Int { length.bit_width() + (3 * length).bit_width() }
