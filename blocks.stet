// The largest rectangle that fits under a row of bars.

part of beats

// Lengths are whole numbers, so that areas compare exactly.
pub type Length = Int where it >= 0

// A bar with no width takes up no room, so it never gets in a block's way.
pub data Bar { height: Length, width: Length = 1 }

// A rectangle that stands on the baseline, and spans `bars`. `left` is its distance from the left
// edge of the first bar in the profile.
pub data Block { bars: Stretch, left: Length, width: Length, height: Length }

pub fn Block.area(self) -> i128 {
  claim result == @width * @height

  i128(@width) * @height
}

pub data TooWide {}

TooWide is Shown {
  fn text(self) -> Text { "the bars' widths add up to more than an Int can hold" }
}

// The block with the largest area under bars that stand side by side, or none if they have no area.
// If several are equally large, it's the one that begins furthest left, and then the tallest.
pub fn largest_block(bars: [Bar]) -> Block? fails TooWide {
  claim never panics
  claim terminates
  claim fails == (edge(bars, bars.size) > Int.max_value())

  // The block is where it says it is, and fits under its bars.
  claim if succeeds and result is some(block) { block.area() > 0 and stands_under(bars, block) }

  // Its bars include any with no width at either of its ends.
  claim if succeeds and result is some(block) { is_hemmed_in(bars, block) }

  // No rectangle that fits under a run of bars is larger.
  claim if succeeds {
    every stretch: Stretch {
      every height: Length {
        if fits(bars, stretch, height) { width_of(bars, stretch) * height <= area_of(result) }
      }
    }
  }

  // One that's as large begins further right, or begins at the same edge and is no taller.
  claim if succeeds {
    every stretch: Stretch {
      every height: Length {
        if fits(bars, stretch, height) { wins_any_tie(bars, result, stretch, height) }
      }
    }
  }

  edges = edges_of(bars)

  // A largest block is as high as its lowest bar, and spreads until it meets a lower one.
  stored_reigns = find_extents(bars, is_lower, :ties_ignored).reigns
  spec reigns = stored_reigns.map(reign => reign.cut_at(bars.size))
  var largest: Block? = none
  spec var made_from = 0
  for at, bar in bars {
    invariant if largest is some(found) { found.area() > 0 and stands_under(bars, found) }

    // No bar that has been tried made a larger block.
    invariant every tried in 0..at {
      width_of(bars, reigns[tried]) * bars[tried].height <= area_of(largest)
    }

    // Nor did one make a block that should have won a tie.
    invariant every tried in 0..at {
      wins_any_tie(bars, largest, reigns[tried], bars[tried].height)
    }

    invariant if largest is some(found) {
      0 <= made_from < at
        and found.bars == reigns[made_from]
        and found.height == bars[made_from].height
    }

    reign = stored_reigns[at].cut_at(bars.size)
    left = edges[reign.start]
    block = Block { bars: reign, left, width: edges[reign.end] - left, height: bar.height }
    proof if largest is not none { taller_comes_first(bars, reigns, made_from, at) }
    if replaces(block, largest) {
      largest = block
      spec made_from = at
    }
  }

  prove every stretch: Stretch {
    every height: Length {
      if fits(bars, stretch, height) { width_of(bars, stretch) * height <= area_of(largest) }
    }
  } by {
    reigns_are_enough(bars, reigns, area_of(largest), stretch, height)
  }

  prove every stretch: Stretch {
    every height: Length {
      if fits(bars, stretch, height) { wins_any_tie(bars, largest, stretch, height) }
    }
  } by {
    reigns_settle_ties(bars, reigns, largest, stretch, height)
  }

  largest
}

// Heights needn't be compared, since of two blocks at the same edge the taller is tried first.
fn replaces(block: Block, largest: Block?) -> Bool {
  rival = largest else return block.area() > 0
  block.area() > rival.area() or (block.area() == rival.area() and block.left < rival.left)
}

// A bar with no width ranks as higher than any that has some.
fn is_lower(a: Bar, b: Bar) -> Bool { a.width > 0 and (b.width == 0 or a.height < b.height) }

// Where each bar begins, and then where the last one ends.
fn edges_of(bars: [Bar]) -> List<Length> fails TooWide {
  claim fails == (edge(bars, bars.size) > Int.max_value())
  claim if succeeds {
    result.size == bars.size + 1 and every at, left in result { left == edge(bars, at) }
  }

  var edges: List<Length> = [0]
  edges.reserve(bars.size)
  for at, bar in bars {
    edges.push(edges[at].checked_add(bar.width) else fail TooWide {})
  }

  edges
}

// The claims above are written in terms of these definitions.

// The total width of the bars before this position.
pub spec fn edge(bars: [Bar], at: Int) -> Int {
  if 0 <= at <= bars.size { bars[..at].sum(bar => Int(bar.width)) } else { 0 }
}

pub spec fn width_of(bars: [Bar], stretch: Stretch) -> Int {
  edge(bars, stretch.end) - edge(bars, stretch.start)
}

pub spec fn fits(bars: [Bar], stretch: Stretch, height: Int) -> Bool {
  stretch.start < stretch.end <= bars.size
    and every at in stretch.start..stretch.end { bars[at].width == 0 or height <= bars[at].height }
}

pub spec fn stands_under(bars: [Bar], block: Block) -> Bool {
  fits(bars, block.bars, block.height)
    and block.left == edge(bars, block.bars.start)
    and block.width == width_of(bars, block.bars)
}

// On each side, the block meets the end of the profile or a bar that it doesn't fit under.
pub spec fn is_hemmed_in(bars: [Bar], block: Block) -> Bool {
  every at, bar in bars {
    if at + 1 == block.bars.start or at == block.bars.end {
      bar.width > 0 and bar.height < block.height
    }
  }
}

pub spec fn area_of(block: Block?) -> Int {
  if block is some(found) { found.width * found.height } else { 0 }
}

// If the rectangle is as large as the block, it's further right, or at the same edge and no taller.
pub spec fn wins_any_tie(bars: [Bar], block: Block?, stretch: Stretch, height: Int) -> Bool {
  found = block else return true
  left = edge(bars, stretch.start)
  width_of(bars, stretch) * height != found.width * found.height
    or found.left < left
    or (found.left == left and found.height >= height)
}
