#!/bin/sh
# Releases programs in a project that has added the package. The scripts beside this one can't stand
# in for those, since the prover takes less for granted about a package than about its own project.
#
# Each program is NAME.stet, and has to print NAME.txt. Those are files in ../importers, or blocks
# in README.md whose opening fence says file=NAME.stet or file=NAME.txt.
set -eu

package=$PWD
scratch=$(mktemp -d)
trap 'rm -rf "$scratch"' EXIT
programs=$scratch/programs
mkdir -p "$programs" "$scratch/project/src"

cd "$programs"
cp "$package"/importers/* .
awk -F ' file=' '/^```/ { file = $2; next } file { print > file }' "$package/README.md"

cd "$scratch/project"
cp "$package/package.stet" .

status=0

complain() {
  echo "$1" >&2
  cat log >&2
  status=1
}

# Releases the program that $1 names, and checks what it prints. Any further arguments are `must`
# lines to put at its top.
expect_release() {
  description=$*
  name=$1
  shift
  printf '%s\n' "$@" | cat - "$programs/$name.stet" > src/main.stet
  if ! stet release > log 2>&1; then
    complain "$description: it wasn't released."
  elif ! out/main > log 2>&1 || ! cmp -s log "$programs/$name.txt"; then
    complain "$description: it printed the wrong answers."
  fi
}

if ! stet add "$package" local/beats > log 2>&1 || grep -q 'may not terminate' log; then
  complain "Adding the package failed, or warned of a loop."
fi

expect_release rolling_high
expect_release large_order

expect_release every_question 'must not panic' 'must terminate'
expect_release every_question 'must not panic'
expect_release every_question 'must terminate'
expect_release every_question 'must only panic explicitly'

# From README.md.
expect_release weather
expect_release live_feed 'must only panic explicitly'
expect_release gaps
expect_release sign

exit $status
