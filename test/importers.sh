#!/bin/sh
# Releases programs in a project that has added the package. The scripts beside this one can't stand
# in for those, since the prover takes less for granted about a package than about its own project.
set -eu

package=$PWD
project=$(mktemp -d)
trap 'rm -rf "$project"' EXIT
cd "$project"
mkdir src
cp "$package/package.stet" .

status=0

complain() {
  echo "$1" >&2
  cat log >&2
  status=1
}

# Releases src/main.stet, which $1 names, and expects it to print $2.
expect_release() {
  if ! stet release > log 2>&1; then
    complain "$1 wasn't released:"
  elif ! out/main > log 2>&1 || [ "$(cat log)" != "$2" ]; then
    complain "$1 printed the wrong answers:"
  fi
}

if ! stet add "$package" local/beats > log 2>&1 || grep -q 'may not terminate' log; then
  complain "adding the package failed, or warned of a loop:"
fi

cat > src/main.stet <<'END'
import local/beats { Stretch, Tally }

must not panic
must terminate

fn main() {
  var tally = Tally<Int>.new(:ties_count)
  for price in [5, 3, 4] {
    report = tally.add(price, beats.greater)
    last_two = Stretch { start: max(0, report.at - 1), end: report.at + 1 }
    Console.print("{tally.standings.leader(last_two)} {tally.snapshot().leader(last_two)}")
  }

  scanned = beats.scan([1, 9, 2], beats.greater, :ties_count)
  Console.print("{scanned.leader(Stretch { start: 0, end: 3 })}")
}
END
expect_release "a rolling high" "0 0
0 0
2 2
1"

# The README's test becomes a main that prints its news.
sed -n '/^## A live feed/,/^}/p' "$package/README.md" | awk '
  /^import/ { print; print "must only panic explicitly" }
  /^test/ { print "fn main() {"; in_body = 1; next }
  /^}/ { print "  for line in news { Console.print(line) }\n  _ = morning" }
  in_body && !/^  expect/
' > src/main.stet
expect_release "the README's live feed" "40 tops 20
rolling high 50
rolling high 40
60 tops 50
60 tops 40
60 tops 10
a record, after 4
rolling high 60"

exit $status
