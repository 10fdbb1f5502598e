// Why largest_block only has to try one block for each bar. None of this is compiled.

part of beats

// A rectangle that fits lies inside the block that's made from its lowest bar's reign.
proof fn reigns_are_enough(
  bars: [Bar],
  reigns: [Stretch],
  area: Int,
  stretch: Stretch,
  height: Int,
) {
  require reigns.size == bars.size, every reign in reigns { reign.end <= bars.size }
  require reach_back(bars, is_lower, :ties_ignored, reigns)
  require reach_forward(bars, is_lower, :ties_ignored, reigns)
  require area >= 0,
    every at in 0..bars.size { width_of(bars, reigns[at]) * bars[at].height <= area }
  require height >= 0, fits(bars, stretch, height)

  claim width_of(bars, stretch) * height <= area

  lowest = lowest_bar(bars, stretch.start, stretch.end)
  reign = reigns[lowest]

  // Nothing in the stretch is lower, so the reign can't stop inside it.
  prove reign.start <= stretch.start and stretch.end <= reign.end
  edges_rise(bars, reign.start, stretch.start)
  edges_rise(bars, stretch.start, stretch.end)
  edges_rise(bars, stretch.end, reign.end)
}

// A rectangle that's as large as the largest block fills the block that it lies inside.
proof fn reigns_settle_ties(
  bars: [Bar],
  reigns: [Stretch],
  largest: Block?,
  stretch: Stretch,
  height: Int,
) {
  require reigns.size == bars.size, every reign in reigns { reign.end <= bars.size }
  require reach_back(bars, is_lower, :ties_ignored, reigns)
  require reach_forward(bars, is_lower, :ties_ignored, reigns)
  require largest is none or area_of(largest) > 0
  require every at in 0..bars.size {
    width_of(bars, reigns[at]) * bars[at].height <= area_of(largest)
      and wins_any_tie(bars, largest, reigns[at], bars[at].height)
  }

  require height >= 0, fits(bars, stretch, height)

  claim wins_any_tie(bars, largest, stretch, height)

  lowest = lowest_bar(bars, stretch.start, stretch.end)
  reign = reigns[lowest]
  edges_rise(bars, reign.start, stretch.start)
  edges_rise(bars, stretch.start, stretch.end)
  edges_rise(bars, stretch.end, reign.end)
}

// If two bars' blocks begin at the same edge, the later one's passes under the earlier bar.
proof fn taller_comes_first(bars: [Bar], reigns: [Stretch], earlier: Int, later: Int) {
  require reigns.size == bars.size, 0 <= earlier < later < bars.size
  require reach_back(bars, is_lower, :ties_ignored, reigns)
  require reach_forward(bars, is_lower, :ties_ignored, reigns)

  claim if width_of(bars, reigns[earlier]) > 0
      and edge(bars, reigns[earlier].start) == edge(bars, reigns[later].start) {
    bars[later].height <= bars[earlier].height
  }
}

spec fn lowest_bar(bars: [Bar], start: Int, end: Int) -> Int {
  require 0 <= start < end <= bars.size
  decreases end - start

  claim start <= result < end and every at in start..end { not is_lower(bars[at], bars[result]) }

  if end == start + 1 { return start }
  so_far = lowest_bar(bars, start, end - 1)
  if is_lower(bars[end - 1], bars[so_far]) { end - 1 } else { so_far }
}

proof fn edges_rise(bars: [Bar], start: Int, end: Int) {
  require 0 <= start <= end <= bars.size

  claim edge(bars, start) <= edge(bars, end)
  claim if every at in start..end { bars[at].width == 0 } { edge(bars, start) == edge(bars, end) }
}
