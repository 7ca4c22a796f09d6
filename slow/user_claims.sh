#!/bin/sh
# Run this from the project's top. It releases programs whose own claims rest on the package's, so
# they're proved again for their labels.
set -e
. slow/support/scratch.sh

new_app

expect_release_prints "false [2]" <<'END'
import local/crossings { Segment }

fn are_apart(wires: [Segment<Text>]) -> Bool {
  claim if result {
    every j in 0..wires.size {
      every i in 0..j { wires[i].contact(wires[j]) is none }
    }
  }

  crossings.find_pairs(wires).is_empty()
}

fn stretch_sizes(wires: [Segment<Text>]) -> List<Int> {
  claim every size in result { size >= 2 }

  crossings.find(wires).stretches.map(it => it.segments.size)
}

fn main() {
  wires = [Segment<Text>.new("a", (0, 0), (3, 0)), Segment<Text>.new("b", (1, 0), (5, 0))]
  Console.print("{are_apart(wires)} {stretch_sizes(wires)}")
}
END

expect_release_prints "(1, 1)" <<'END'
import local/crossings { Segment }

fn count(wires: [Segment<Text>]) -> (Int, Int) {
  claim never panics
  claim terminates

  (crossings.find(wires).meetings.size, crossings.find_pairs(wires).size)
}

fn main() {
  wires = [Segment<Text>.new("a", (0, 0), (3, 1)), Segment<Text>.new("b", (0, 1), (3, 0))]
  Console.print("{count(wires)}")
}
END

expect_release_prints "true" <<'END'
import local/crossings { Segment }

fn has_only_joints(wires: [Segment<Text>]) -> Bool {
  claim never panics
  claim terminates
  claim if result {
    every j in 0..wires.size {
      every i in 0..j { wires[i].contact(wires[j]) is not some(:crossing(_) | :overlap(_, _)) }
    }
  }

  crossings.find_pairs_without_joints(wires).is_empty()
}

fn main() {
  wires = [Segment<Text>.new("a", (0, 0), (3, 1)), Segment<Text>.new("b", (3, 1), (3, 0))]
  Console.print("{has_only_joints(wires)}")
}
END

expect_release_prints "[2]" <<'END'
import local/crossings { Path }

fn pass_counts(wires: [Path<Text>]) -> List<Int> {
  claim never panics
  claim terminates
  claim every count in result { count >= 2 }

  crossings.find_paths(wires).meetings.map(it => it.passes.size)
}

fn main() {
  wires = [Path<Text>.open("a", [(0, 0), (1, 1), (2, 0)]), Path<Text>.open("b", [(1, 0), (1, 2)])]
  Console.print("{pass_counts(wires)}")
}
END
