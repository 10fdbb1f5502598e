// The shortcuts down the stack, which let `leader` cross a long stretch in few steps.

part of beats

fn find_shortcuts(territories: [Stretch]) -> List<Link> {
  proved require surround_their_items(territories, territories.size) and are_stacked(territories)

  claim result.size == territories.size
  claim are_shortcuts(result, territories)

  var shortcuts = List<Link>.filled(territories.size, -1)
  for at in 0..territories.size { set_shortcut(edit shortcuts, at, territories) }

  shortcuts
}

// An item's shortcut goes to the one below it on the stack, and then along the next two shortcuts
// as well, unless the second is at least twice as long as the first. In a falling list their
// lengths are 1, 3, 7, 15 and so on. These are skew-binary jump pointers, but measured in
// positions, so no depths are stored. They point backward, so later items never change them.
fn set_shortcut(edit shortcuts: [Link], at: Size, territories: [Stretch]) {
  require at < shortcuts.size, shortcuts.size == territories.size
  proved require surround_their_items(territories, territories.size) and are_stacked(territories)
  proved require are_shortcuts(shortcuts[..at], territories)

  claim are_shortcuts(shortcuts[..at + 1], territories)

  below = territories[at].start - 1

  // Choosing a value and storing it once makes a scan of a falling list a third slower.
  shortcuts[at] = below
  if shortcuts.get(below) is some(middle)
      and shortcuts.get(middle) is some(far)
      and middle - far < 2 * (below - middle) {
    shortcuts[at] = far
  }
}

// One step down the stack: the shortcut if it doesn't pass the start, or else the item below.
fn Standings.descend(self, at: Size, start: Size) -> Link {
  require at < @size

  if @shortcuts[at] >= start { @shortcuts[at] } else { @territories[at].start - 1 }
}
