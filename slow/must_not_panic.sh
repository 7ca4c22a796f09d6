#!/bin/sh
# Run this from the project's top. It releases programs that say `must not panic`.
set -e
. slow/support/scratch.sh

new_app

expect_release_prints "crossing at (3/2, 1/2)" <<'END'
must not panic

import local/crossings { Segment }

fn main() {
  (a, b) = (Segment.new(1, (0, 0), (3, 1)), Segment.new(2, (0, 1), (3, 0)))
  if a.contact(b) is some(contact) { Console.print("{contact}") }
}
END

expect_release_prints "3 meetings, 1 stretch
4 pairs
3 without joints
crossing at (0, 0)
0 stretches" <<'END'
must not panic

import local/crossings { Path, Segment }

const streets: List<((Int, Int), (Int, Int))> = [
  ((0, 0), (10, 0)),
  ((1, -1), (4, 1)),
  ((6, 0), (6, 5)),
  ((8, 0), (15, 0)),
  ((15, 0), (20, 0)),
]

fn main() {
  numbered = streets.map(((start, end)) => Segment<Int>.new(start.0, start, end))
  report = crossings.find(numbered)
  Console.print("{report.meetings.size} meetings, {report.stretches.size} stretch")

  named = streets.map(((start, end)) => Segment<Text>.new("from {start}", start, end))
  Console.print("{crossings.find_pairs(named).size} pairs")
  Console.print("{crossings.find_pairs_without_joints(named).size} without joints")

  wires = [Path.open(1, [(-5, 0), (0, 0), (5, 3)]), Path.open(2, [(0, -5), (0, 0), (-2, 5)])]
  found = crossings.find_paths(wires)
  for meeting in found.meetings { Console.print("{meeting.kind} at {meeting.point}") }
  Console.print("{found.stretches.size} stretches")
}
END
