// The largest rectangle that fits under a row of bars.

part of beats

// Lengths are whole numbers, so that areas compare exactly.
pub type Length = Int where it >= 0

// A bar with no width takes up no room, so it never gets in a block's way.
pub data Bar { height: Length, width: Length = 1 }

// A rectangle that stands on the baseline, and spans `bars`. `left` is its distance from the left
// edge of the first bar in the profile.
pub data Block { bars: Stretch, left: Length, width: Length, height: Length }

pub fn Block.area(self) -> i128 { i128(@width) * @height }

pub data TooWide {}

TooWide is Shown {
  fn text(self) -> Text { "the bars' widths add up to more than an Int can hold" }
}

// The block with the largest area under bars that stand side by side, or none if they have no area.
// If several are equally large, it's the one that begins furthest left, and then the tallest.
pub fn largest_block(bars: [Bar]) -> Block? fails TooWide {
  edges = edges_of(bars)

  // A largest block is as high as its lowest bar, and spreads until it meets a lower one.
  standings = scan(bars, is_lower, :ties_ignored)
  var largest: Block? = none
  for at, bar in bars {
    reign = standings.reign(at)
    left = edges[reign.start]
    block = Block { bars: reign, left, width: edges[reign.end] - left, height: bar.height }
    if replaces(block, largest) { largest = block }
  }

  largest
}

fn replaces(block: Block, largest: Block?) -> Bool {
  rival = largest else return block.area() > 0
  block.area() > rival.area() or (block.area() == rival.area() and block.left < rival.left)
}

// A bar with no width ranks as higher than any that has some.
fn is_lower(a: Bar, b: Bar) -> Bool { a.width > 0 and (b.width == 0 or a.height < b.height) }

// Where each bar begins, and then where the last one ends.
fn edges_of(bars: [Bar]) -> List<Length> fails TooWide {
  var edges: List<Length> = [0]
  edges.reserve(bars.size)
  for at, bar in bars {
    edges.push(edges[at].checked_add(bar.width) else fail TooWide {})
  }

  edges
}
