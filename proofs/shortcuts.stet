// Why leader can take shortcuts. None of this is compiled.

part of beats

// From this position on, each shortcut goes past its item's territory, and any item that it reaches
// has taken all of that territory over.
spec fn follow_the_lead(shortcuts: [Size], territories: [Stretch], from: Int) -> Bool {
  size = territories.size
  shortcuts.size == size and from >= 0 and every at in from..size {
    at < territories[at].end <= shortcuts[at] <= size
      and (shortcuts[at] == size or territories[shortcuts[at]].start <= territories[at].start)
  }
}
