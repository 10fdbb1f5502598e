import beats { Bar, Block, Stretch, TooWide, largest_block }
import ./helpers { Level, every_series }

fn profile(heights_and_widths: [(Int, Int)]) -> List<Bar> {
  heights_and_widths.map(((height, width)) => Bar { height, width })
}

test "the largest block under a histogram" {
  expect largest_block([2, 1, 5, 6, 2, 3].map(height => Bar { height }))
    == Block { bars: Stretch { start: 2, end: 4 }, left: 2, width: 2, height: 5 }
}

test "a low, wide block can be larger than a tall one" {
  expect largest_block(profile([(0, 3), (9, 1), (2, 10)]))
    == Block { bars: Stretch { start: 1, end: 3 }, left: 3, width: 11, height: 2 }
}

test "of equally large blocks the leftmost wins, and then the tallest" {
  expect largest_block(profile([(3, 1), (4, 4), (2, 3)]))?.left == 0
  expect largest_block(profile([(4, 1), (2, 1), (1, 2)]))?.height == 4
}

test "a bar with no width doesn't split a block" {
  expect largest_block(profile([(5, 2), (0, 0), (5, 2)]))?.area() == 20
}

test "a block's bars include those with no width at its ends" {
  expect largest_block(profile([(1, 1), (0, 0), (5, 2), (9, 0), (1, 1)]))?.bars
    == Stretch { start: 1, end: 4 }
}

test "a profile with no area has no block" {
  expect largest_block([]) is none
  expect largest_block(profile([(0, 4), (7, 0)])) is none
}

test "the largest lengths give an exact area, and a wider profile is refused" {
  most = Int.max_value()
  expect largest_block(profile([(most, most - 1), (most, 1)]))?.area() == i128(most) * most
  expect largest_block(profile([(1, most), (1, 1)])) fails TooWide {}
  expect "{TooWide {}}" == "the bars' widths add up to more than an Int can hold"
}

test "a profile that's too wide is refused even if it has no area" {
  most = Int.max_value()
  expect largest_block(profile([(0, most)])) is none
  expect largest_block(profile([(0, most), (0, 1)])) fails TooWide {}
}

// The slow model cuts the bars into columns of width 1, and tries every run of those.
fn expect_plain_block(bars: [Bar]) {
  columns = bars.flat_map(bar => List.filled(bar.width, bar.height))
  var best_area = 0, best_left = 0, best_height = 0
  for left in 0..columns.size {
    var height = columns[left]
    for right in left..columns.size {
      height = min(height, columns[right])
      area = height * (right + 1 - left)
      if (area, -left, height) > (best_area, -best_left, best_height) {
        (best_area, best_left, best_height) = (area, left, height)
      }
    }
  }

  block = largest_block(bars) else {
    expect best_area == 0
    return
  }

  expect block.area() == best_area and block.left == best_left and block.height == best_height
  expect columns[block.left..block.left + block.width].min() == block.height
  expect bars[..block.bars.start].sum(bar => Int(bar.width)) == block.left
  expect bars[block.bars.start..block.bars.end].sum(bar => Int(bar.width)) == block.width
}

test "it finds the leftmost, then tallest, of the largest blocks" (pairs: List<(Level, Level)>) {
  expect_plain_block(pairs.map(((height, width)) => Bar { height, width }))
}

// Generated profiles seldom have two largest blocks at the same edge, so this tries them all.
test "it matches the model on every short profile" {
  kinds = List.filled_by(15, kind => Bar { height: kind / 3, width: kind % 3 })
  for bars in every_series(kinds, each(0..=4)) { expect_plain_block(bars) }
}
