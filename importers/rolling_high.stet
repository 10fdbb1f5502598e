// Adding to a tally mustn't stop a strict program from asking for a leader, even of another scan.
import local/beats { Stretch, Tally }

must not panic
must terminate

fn main() {
  var tally = Tally<Int>.new(:ties_count)
  for price in [5, 3, 4] {
    report = tally.add(price, beats.greater)
    last_two = Stretch { start: max(0, report.at - 1), end: report.at + 1 }
    Console.print("{tally.standings.leader(last_two)} {tally.snapshot().leader(last_two)}")
  }

  scanned = beats.scan([1, 9, 2], beats.greater, :ties_count)
  Console.print("{scanned.leader(Stretch { start: 0, end: 3 })}")
}
