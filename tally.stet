// A scan that takes its items one at a time.

part of beats

// A closure can't be stored, so is_better and is_gap come with each item. They mustn't change.
pub type Tally<T> {
  // All the items so far, by position.
  pub readonly items: List<T>,
  pub readonly ties: Ties,
  // What a scan of those items would find. Ask it anything between additions, at no extra cost.
  pub readonly standings: Standings,
  // The latest run of records, which is empty until there's a record.
  streak: Stretch,
} where standings.size == items.size and streak.start <= streak.end <= items.size
  claim is_latest_streak(@standings, @streak, @standings.size)

// What an addition did.
pub data Report {
  // The new item's position.
  at: Size,
  // The nearest earlier item that beats it. If there's none, it's a record or a gap.
  beaten_by: Size?,
  // The items whose later neighbor it is, earliest first.
  reigns_ended: List<Size>,
  // None unless it's a record, and isn't the first one.
  record_before: PastRecord?,
  // How many records in a row end with it, which is 0 if it isn't one.
  records_in_a_row: Size,
}

// `stood_for` is how many positions later the next record came.
pub data PastRecord { at: Size, stood_for: Size }

const no_streak = Stretch { start: 0, end: 0 }

// A tally with no items yet.
pub fn Tally.new(ties: Ties) -> Tally<T> {
  claim result.items.size == 0 and result.ties == ties

  standings = Standings { size: 0, reigns: [], territories: [], shortcuts: [], gaps: [] }
  Tally { items: [], ties, standings, streak: no_streak }
}

// A tally that's as if these items had been added in order. It refuses a comparison as scan does.
pub fn Tally.of(
  take history: List<T>,
  is_better: fn(T, T) -> Bool,
  ties: Ties,
  is_gap: fn(T) -> Bool = never_a_gap,
) -> Tally<T> {
  claim terminates
  claim identical(result.items, old history) and result.ties == ties
  claim compare.calls.size + result.standings.comparisons_saved() <= 3 * result.items.size
  claim result.is_right_under(is_better)
  claim result.standings.have_the_gaps_of(result.items, is_gap)
  claim result.items.size == 0 or not is_better(result.items[0], result.items[0])

  standings = scan(history, is_better, ties, is_gap)
  streak = standings.latest_streak()
  Tally { items: history, ties, standings, streak }
}

fn Standings.latest_streak(self) -> Stretch {
  claim result.start <= result.end <= @size
  claim is_latest_streak(self, result, @size)

  @record_streaks().last() else no_streak
}

// Gives an item the next position. It panics if this is the first item, and is better than itself.
// One addition may be slow, but n of them take time in proportion to n.
pub fn Tally.add(
  edit self,
  take item: T,
  is_better: fn(T, T) -> Bool,
  is_gap: fn(T) -> Bool = never_a_gap,
) -> Report {
  claim terminates
  claim identical(@items, old @items + [old item]) and @ties == old @ties
  claim compare.calls.size + @standings.comparisons_saved()
    <= (old @standings).comparisons_saved() + 3
  claim if (old self).is_right_under(is_better) { @is_right_under(is_better) }
  claim if (old @standings).have_the_gaps_of(old @items, is_gap) {
    @standings.have_the_gaps_of(@items, is_gap)
  }

  claim if @items.size == 1 { not is_better(@items[0], @items[0]) }
  claim result.at == (old @items).size and result.agrees_with(@standings)
  claim @standings.only_end_reigns_of(old @standings)

  @items.push(item)
  @standings.extend(@items, is_better, @ties, is_gap)
  @standings.report_on_latest(edit @streak)
}

// Carries a scan on by one item, which is the last of these.
fn Standings.extend<T>(
  edit self,
  items: [T],
  is_better: fn(T, T) -> Bool,
  ties: Ties,
  is_gap: fn(T) -> Bool,
) {
  require items.size == @size + 1

  claim @size == items.size
  claim @gaps == old @gaps + [is_gap(items[old @size])]
  claim @only_end_reigns_of(old self)
  claim compare.calls.size + @comparisons_saved() <= (old self).comparisons_saved() + 3
  claim if is_strict_weak_order(items, is_better)
      and (old self).are_right_for(items, is_better, ties) {
    @are_right_for(items, is_better, ties)
  }

  at = @size
  if at == 0 { refuse_unless_strict(items[at], is_better) }

  place(items, at, is_better, ties, edit @reigns, edit @territories)
  proof shortcuts_last(@shortcuts, old @territories, @territories)
  @shortcuts.push(-1)
  set_shortcut(edit @shortcuts, at, @territories)
  @gaps.push(is_gap(items[at]))
  @size = items.size
}

// `streak` is the latest run of records before this item, and is brought up to date.
fn Standings.report_on_latest(self, edit streak: Stretch) -> Report {
  require streak.start <= streak.end < @size
  proved require is_latest_streak(self, streak, @size - 1)

  claim result.at == @size - 1 and result.agrees_with(self)
  claim streak.start <= streak.end <= @size
  claim is_latest_streak(self, streak, @size)

  at = @size - 1
  var report = Report {
    at,
    beaten_by: @before(at),
    reigns_ended: @reigns_ended_by(at),
    record_before: none,
    records_in_a_row: 0,
  }

  if @is_record(at) {
    previous = streak.end - 1
    if previous >= 0 {
      report.record_before = PastRecord { at: previous, stood_for: at - previous }
    }

    if streak.end < at { streak.start = at }
    streak.end = at + 1
    report.records_in_a_row = streak.end - streak.start
  }

  report
}

// This retraces the item's way down the stack, so it takes a step for each item that it took off,
// and one for the item that it stopped at, which it may have tied with.
fn Standings.reigns_ended_by(self, later: Size) -> List<Size> {
  require later < @size

  claim @are_ended_by(result, later)

  var ended = List<Size>(), top = later - 1
  for taken in 0..later {
    invariant -1 <= top < later - taken and (top == -1 or @territories[top].end >= later)
    invariant every at in ended { top < at < later and @reigns[at].end == later }
    invariant every at in top + 1..later {
      if @reigns[at].end == later { ended.has(at) }
    }

    // They're found latest first.
    invariant every next in 1..ended.size { ended[next - 1] > ended[next] }

    reign = @reigns.get(top) else break
    if top < @territories[later].start - 1 { break }
    if reign.end == later { ended.push(top) }
    top = @territories[top].start - 1
  }

  ended.reverse()
  ended
}

// A copy of the standings, which later additions don't change.
pub fn Tally.snapshot(self) -> Standings {
  claim identical(result, @standings)

  @standings
}

// The claims above are written in terms of these definitions.

// If this is a valid order for the items, the standings are right for them.
pub spec fn Tally.is_right_under(self, is_better: fn(T, T) -> Bool) -> Bool {
  not is_strict_weak_order(@items, is_better) or @standings.are_right_for(@items, is_better, @ties)
}

// These standings are right for as many of the items as they cover.
pub spec fn Standings.are_right_for<T: Exact>(
  self,
  items: [T],
  is_better: fn(T, T) -> Bool,
  ties: Ties,
) -> Bool {
  follow_the_order(items, is_better, ties, @reigns, @territories)
}

pub spec fn Standings.have_the_gaps_of<T: Exact>(self, items: [T], is_gap: fn(T) -> Bool) -> Bool {
  every at, item in items { @has_gap_at(at) == is_gap(item) }
}

// Each item saves one of its three comparisons for the later item that betters it.
pub spec fn Standings.comparisons_saved(self) -> Int { stack_size(@territories) }

// An item keeps its later neighbor for good, and one that had none can only gain the next item.
pub spec fn Standings.only_end_reigns_of(self, earlier: Standings) -> Bool {
  earlier.size < @size and every at in 0..earlier.size {
    @after(at) == earlier.after(at) or (earlier.after(at) is none and @after(at) == earlier.size)
  }
}

// The report says what the standings do about its item.
pub spec fn Report.agrees_with(self, standings: Standings) -> Bool {
  if @at >= standings.size { return false }
  first_in_a_row = @at + 1 - @records_in_a_row
  @beaten_by == standings.before(@at)
    and standings.are_ended_by(@reigns_ended, @at)
    and (@record_before is not none)
      == (standings.is_record(@at) and any at in 0..@at { standings.is_record(at) })
    and (if @record_before is some(record) {
      record.at < @at
        and record.stood_for == @at - record.at
        and standings.is_record(record.at)
        and every between in record.at + 1..@at { not standings.is_record(between) }
    })
    and 0 <= first_in_a_row
    and (first_in_a_row == 0 or not standings.is_record(first_in_a_row - 1))
    and every at in first_in_a_row..@at + 1 { standings.is_record(at) }
}

// These are exactly the items whose later neighbor is that one, each once, and earliest first.
pub spec fn Standings.are_ended_by(self, ended: [Size], later: Size) -> Bool {
  (every at in ended { at < @size and @after(at) == later })
    and (every at in 0..@size {
      if @after(at) == later { ended.has(at) }
    })
    and every next in 1..ended.size { ended[next - 1] < ended[next] }
}

// This is the last run of records among the first `size` items, or no_streak if they have none.
//
// A type's claim or a `proved require` mustn't call ordinary code, such as is_record. An importer
// doesn't take that to return, and then can't use any of the package's claims under a `must` line.
spec fn is_latest_streak(standings: Standings, streak: Stretch, size: Int) -> Bool {
  (streak == no_streak or streak.start < streak.end)
    and streak.end <= size <= standings.size
    and (streak.start == 0 or not standings.has_record_at(streak.start - 1))
    and every at in streak.start..size { standings.has_record_at(at) == (at < streak.end) }
}

spec fn Standings.has_record_at(self, at: Int) -> Bool {
  0 <= at < @size and @reigns[at].start == 0 and not @gaps[at]
}
