#!/bin/sh
# Releases programs in a project that has added the package. The scripts beside this one can't stand
# in for those, since the prover takes less for granted about a package than about its own project.
set -eu

package=$PWD
project=$(mktemp -d)
trap 'rm -rf "$project"' EXIT
cd "$project"
mkdir src
cp "$package/package.stet" .

status=0

complain() {
  echo "$1" >&2
  cat log >&2
  status=1
}

# Releases src/main.stet, which $1 names, and expects it to print $2.
expect_release() {
  if ! stet release > log 2>&1; then
    complain "$1 wasn't released:"
  elif ! out/main > log 2>&1 || [ "$(cat log)" != "$2" ]; then
    complain "$1 printed the wrong answers:"
  fi
}

if ! stet add "$package" local/beats > log 2>&1 || grep -q 'may not terminate' log; then
  complain "adding the package failed, or warned of a loop:"
fi

cat > src/main.stet <<'END'
import local/beats { Stretch, Tally }

must not panic
must terminate

fn main() {
  var tally = Tally<Int>.new(:ties_count)
  for price in [5, 3, 4] {
    report = tally.add(price, beats.greater)
    last_two = Stretch { start: max(0, report.at - 1), end: report.at + 1 }
    Console.print("{tally.standings.leader(last_two)} {tally.snapshot().leader(last_two)}")
  }

  scanned = beats.scan([1, 9, 2], beats.greater, :ties_count)
  Console.print("{scanned.leader(Stretch { start: 0, end: 3 })}")
}
END
expect_release "a rolling high" "0 0
0 0
2 2
1"

# The README's test becomes a main that prints its news.
sed -n '/^## A live feed/,/^}/p' "$package/README.md" | awk '
  /^import/ { print; print "must only panic explicitly" }
  /^test/ { print "fn main() {"; in_body = 1; next }
  /^}/ { print "  for line in news { Console.print(line) }\n  _ = morning" }
  in_body && !/^  expect/
' > src/main.stet
expect_release "the README's live feed" "40 tops 20
rolling high 50
rolling high 40
60 tops 50
60 tops 40
60 tops 10
a record, after 4
rolling high 60"

# Every question, about every position that the package gives out, with none of them checked again.
# An importer proves generic code anew for each type and comparison, so there are several of those.
cat > questions.txt <<'END'
data Day { date: Text, close: F64? }

fn ask_about<T>(items: [T], standings: Standings, at: Size) {
  require at < standings.size, standings.size == items.size

  if standings.before(at) is some(earlier) { _ = items[earlier] }
  if standings.after(at) is some(later) { _ = items[later] }
  _ = items[standings.leader(standings.reign(at))]
  _ = items[standings.leader(standings.territory(at))]
  _ = items[standings.leader(Stretch { start: 0, end: at + 1 })]
  _ = (standings.is_record(at), standings.stretches_led(at))
}

fn ask_everything<T>(items: [T], standings: Standings) {
  require standings.size == items.size

  for at in standings.records() { ask_about(items, standings, at) }
  for at in standings.unbeaten() { ask_about(items, standings, at) }
  for streak in standings.record_streaks() { _ = items[standings.leader(streak)] }
}

fn scan_and_tally<T: Copy>(items: [T], is_better: fn(T, T) -> Bool, is_gap: fn(T) -> Bool) {
  var tally = Tally.of(items, is_better, :ties_count, is_gap)
  for item in items {
    report = tally.add(item, is_better, is_gap)
    ask_about(tally.items, tally.standings, report.at)
    for topped in report.reigns_ended { _ = tally.items[topped] }
    if report.beaten_by is some(rival) { _ = tally.items[rival] }
    if report.record_before is some(record) { _ = tally.items[record.at] }
  }

  ask_everything(tally.items, tally.standings)
  ask_everything(tally.items, tally.snapshot())
  ask_everything(items, beats.scan(items, is_better, :ties_ignored, is_gap))
  Console.print("{tally.standings.records()}")
}

fn main() {
  scan_and_tally([5, 3, 7], beats.greater, beats.never_a_gap)
  scan_and_tally<Text?>(["plum", none, "fig"], beats.lesser_with_gaps, beats.is_missing)
  scan_and_tally([1.5, 2.5], (a, b) => a > b, price => price == 0.0)
  days = [Day { date: "May 1", close: 2.5 }, Day { date: "May 2", close: none }]
  scan_and_tally(days, (a, b) => (a.close else 0.0) > (b.close else 0.0), day => day.close is none)
  Console.print("{beats.largest_block([Bar { height: 9, width: 4 }])?.area() else 0}")
}
END
for lines in 'must not panic,must terminate' 'must not panic' 'must terminate' \
    'must only panic explicitly'; do
  echo 'import local/beats { Bar, Standings, Stretch, Tally }' > src/main.stet
  echo "$lines" | tr , '\n' | cat - questions.txt >> src/main.stet
  expect_release "every question under $lines" "[0, 2]
[0, 2]
[0, 1]
[0]
36"
done

# One very large order is compared with all the small ones before it. Each series takes
# milliseconds, and would take minutes if a comparison looked through all of both orders.
cat > src/main.stet <<'END'
import local/beats { Tally, greater, greater_with_gaps, lesser, lesser_with_gaps }
import tasks

const size = 300_000

data Order { total: F64, products: List<Text> }
Order is Ordered

fn main() {
  tasks.isolated(limits: tasks.Limits { cpu: :total(8s) }, () => try_one_large_order())
}

fn try_one_large_order() {
  highs = orders_ending_in(99.5)
  print_records(highs, greater)
  print_records(highs.map(order => some(order)), greater_with_gaps)

  lows = orders_ending_in(0.5)
  print_records(lows, lesser)
  print_records(lows.map(order => some(order)), lesser_with_gaps)
}

fn orders_ending_in(total: F64) -> List<Order> {
  var orders = List.filled(size, Order { total: 9.5, products: ["tea"] })
  orders.push(Order { total, products: List<Text>.filled(size, "tea") })
  orders
}

fn print_records<T: Copy>(items: [T], is_better: fn(T, T) -> Bool) {
  var tally = Tally<T>.new(:ties_count)
  for item in items { _ = tally.add(item, is_better) }

  scanned = beats.scan(items, is_better, :ties_count)
  Console.print("{scanned.records()} {tally.standings.records()}")
}
END
expect_release "one large order" "[0, 300000] [0, 300000]
[0, 300000] [0, 300000]
[0, 300000] [0, 300000]
[0, 300000] [0, 300000]"

exit $status
