#!/bin/sh
# Run this from the project's top. It builds packages on this one, and adds each to a new program,
# which has to pass with no error and then release.
set -e
. slow/support/scratch.sh

# Makes an inner package, given the failures and the body of its `answer`, and any `must` line.
make_inner() {
  new_inner <<END
pub module

$3

import local/crossings

pub fn answer() -> Text fails $1 {
$2
}
END
}

# Checks the inner package's answer from a new program, which may add another package first.
expect_answer() {
  new_project app tool
  if [ "$2" ]; then add "$2" local/crossings; fi
  add ../inner local/inner
  expect_release_prints "$1" <<'END'
import local/inner

fn main() { Console.print(inner.answer()) }
END
}

# Prints code for the streets, with a type of label and five labels.
streets() {
  echo "  streets = [
    crossings.Segment<$1>.new($2, (0, 0), (10, 0)),
    crossings.Segment<$1>.new($3, (1, -1), (4, 1)),
    crossings.Segment<$1>.new($4, (6, 0), (6, 5)),
    crossings.Segment<$1>.new($5, (8, 0), (15, 0)),
    crossings.Segment<$1>.new($6, (15, 0), (20, 0)),
  ]"
}

make_inner crossings.OutOfRange "$(streets Int 1 2 3 4 5)"'
  report = crossings.find(streets)
  "{report.meetings.size} meetings, {report.stretches.size} stretch"'
expect_answer "3 meetings, 1 stretch"
expect_answer "3 meetings, 1 stretch" "$package"

make_inner crossings.OutOfRange "$(streets Text '"a"' '"b"' '"c"' '"d"' '"e"')"'
  "{crossings.find_pairs(streets).size} and {crossings.find_pairs_without_joints(streets).size}"'
expect_answer "4 and 3"

make_inner "crossings.EmptyPath | crossings.OutOfRange" '  wires = [
    crossings.Path.open(1, [(-5, 0), (0, 0), (5, 3)]),
    crossings.Path.open(2, [(0, -5), (0, 0), (-2, 5)]),
  ]
  report = crossings.find_paths(wires)
  meetings = report.meetings.map(it => "{it.kind} at {it.point}").join(", ")
  "{meetings}, {report.stretches.size} stretches"'
expect_answer "crossing at (0, 0), 0 stretches"

make_inner crossings.OutOfRange '  a = crossings.Segment.new(1, (0, 0), (3, 1))
  b = crossings.Segment.new(2, (0, 1), (3, 0))
  if a.contact(b) is some(contact) { "{contact}" } else { "apart" }'
expect_answer "crossing at (3/2, 1/2)"

# The inner package can make promises of its own that rest on this one's.
make_inner crossings.OutOfRange "  claim never panics
$(streets Text '"a"' '"b"' '"c"' '"d"' '"e"')"'
  "{crossings.find(streets).meetings.size} and {crossings.find_pairs(streets).size}"' \
  "must not panic"
expect_answer "3 and 4"
