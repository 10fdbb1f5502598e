// Every question, about every position that the package gives out, with none of them checked again.
// An importer proves generic code anew for each type and comparison, so there are several of those.
// importers.sh releases this once under each `must` line.
import local/beats { Bar, Standings, Stretch, Tally }

data Day { date: Text, close: F64? }

fn ask_about<T>(items: [T], standings: Standings, at: Size) {
  require at < standings.size, standings.size == items.size

  if standings.before(at) is some(earlier) { _ = items[earlier] }
  if standings.after(at) is some(later) { _ = items[later] }
  _ = items[standings.leader(standings.reign(at))]
  _ = items[standings.leader(standings.territory(at))]
  _ = items[standings.leader(Stretch { start: 0, end: at + 1 })]
  _ = (standings.is_record(at), standings.stretches_led(at))
}

fn ask_everything<T>(items: [T], standings: Standings) {
  require standings.size == items.size

  for at in standings.records() { ask_about(items, standings, at) }
  for at in standings.unbeaten() { ask_about(items, standings, at) }
  for streak in standings.record_streaks() { _ = items[standings.leader(streak)] }
}

fn scan_and_tally<T: Copy>(items: [T], is_better: fn(T, T) -> Bool, is_gap: fn(T) -> Bool) {
  var tally = Tally.of(items, is_better, :ties_count, is_gap)
  for item in items {
    report = tally.add(item, is_better, is_gap)
    ask_about(tally.items, tally.standings, report.at)
    for topped in report.reigns_ended { _ = tally.items[topped] }
    if report.beaten_by is some(rival) { _ = tally.items[rival] }
    if report.record_before is some(record) { _ = tally.items[record.at] }
  }

  ask_everything(tally.items, tally.standings)
  ask_everything(tally.items, tally.snapshot())
  ask_everything(items, beats.scan(items, is_better, :ties_ignored, is_gap))
  Console.print("{tally.standings.records()}")
}

fn main() {
  scan_and_tally([5, 3, 7], beats.greater, beats.never_a_gap)
  scan_and_tally<Text?>(["plum", none, "fig"], beats.lesser_with_gaps, beats.is_missing)
  scan_and_tally([1.5, 2.5], (a, b) => a > b, price => price == 0.0)
  days = [Day { date: "May 1", close: 2.5 }, Day { date: "May 2", close: none }]
  scan_and_tally(days, (a, b) => (a.close else 0.0) > (b.close else 0.0), day => day.close is none)
  Console.print("{beats.largest_block([Bar { height: 9, width: 4 }])?.area() else 0}")
}
