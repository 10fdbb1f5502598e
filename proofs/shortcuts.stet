// Why leader can take shortcuts, and why it then needs few steps. None of this is compiled.

part of beats

// From this position on, each shortcut goes past its item's territory, and any item that it reaches
// has taken all of that territory over.
spec fn follow_the_lead(shortcuts: [Size], territories: [Stretch], from: Int) -> Bool {
  size = territories.size
  shortcuts.size == size and from >= 0 and every at in from..size {
    at < territories[at].end <= shortcuts[at] <= size
      and (shortcuts[at] == size or territories[shortcuts[at]].start <= territories[at].start)
  }
}

// From this position on, each shortcut goes to its item's successor, or else joins two of which the
// second is under twice as long as the first. The two that come after it can't be joined.
spec fn are_balanced(shortcuts: [Size], territories: [Stretch], from: Int) -> Bool {
  shortcuts.size == territories.size and from >= 0 and every at in from..shortcuts.size {
    successor = territories[at].end
    not can_join(shortcuts, shortcuts[at])
      and (shortcuts[at] == successor
        or (can_join(shortcuts, successor) and shortcuts[at] == shortcuts[shortcuts[successor]]))
  }
}

spec fn can_join(shortcuts: [Size], at: Size) -> Bool {
  at < shortcuts.size
    and shortcuts[at] < shortcuts.size
    and shortcuts[shortcuts[at]] - shortcuts[at] < 2 * (shortcuts[at] - at)
}

// How many steps leader has left to take from here.
spec fn Standings.steps(self, at: Size, end: Size) -> Int {
  require at < end <= @size
  decreases end - at

  claim result >= 0

  if @territories[at].end < end { 1 + @steps(@advance(at, end), end) } else { 0 }
}

// How many shortcuts lead from here to the end of the list.
spec fn Standings.hops(self, at: Size) -> Int {
  require at <= @size
  decreases @size - at

  claim result >= 0

  if at < @size { 1 + @hops(@shortcuts[at]) } else { 0 }
}

proof fn steps_are_few(standings: Standings, at: Size, end: Size) {
  require at < end <= standings.size

  claim standings.steps(at, end) <= 6 * standings.size.bit_width() + 6

  hops_are_few(standings, at)
  steps_from_afar(standings, at, end)
}

// A search takes shortcuts until it comes to one that would go too far.
proof fn steps_from_afar(standings: Standings, at: Size, end: Size) {
  require at < end <= standings.size
  decreases end - at

  claim standings.steps(at, end) <= standings.hops(at) + 5 * standings.size.bit_width() + 5

  shortcut = standings.shortcuts[at]
  if shortcut < end {
    steps_from_afar(standings, shortcut, end)
  } else {
    steps_within_a_shortcut(standings, at, end)
    prove scale(shortcut - at) <= 2 * standings.size.bit_width() + 2
  }
}

// Then it goes into one of the two that were joined to make that one. Going into the first adds a
// hop, and going into the second cuts the length by a third, so neither can happen often.
proof fn steps_within_a_shortcut(standings: Standings, at: Size, end: Size) {
  require at < end <= standings.size, end <= standings.shortcuts[at]
  decreases end - at

  claim standings.steps(at, end) + standings.hops(at)
    <= standings.size.bit_width() + 1 + 2 * scale(standings.shortcuts[at] - at)

  hops_are_few(standings, at)
  successor = standings.territories[at].end
  if successor < end {
    middle = standings.shortcuts[successor]
    prove standings.hops(middle) == standings.hops(at)
    if end <= middle {
      steps_within_a_shortcut(standings, successor, end)
    } else {
      steps_within_a_shortcut(standings, middle, end)
    }
  }
}

// After the first shortcut from anywhere, each is at most half as long as the next.
proof fn hops_are_few(standings: Standings, at: Size) {
  require at < standings.size
  decreases standings.size - at

  spec next = standings.shortcuts[at]
  spec limit = standings.size.bit_width() + 1
  claim standings.hops(at) <= limit
  claim if next < standings.size {
    standings.hops(next) + (standings.shortcuts[next] - next).bit_width() <= limit
  }

  if next < standings.size { hops_are_few(standings, next) }
}

// A logarithm that's fine enough to fall whenever a length is cut by a third.
spec fn scale(length: Size) -> Int { length.bit_width() + (3 * length).bit_width() }
