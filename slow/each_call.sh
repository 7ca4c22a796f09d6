#!/bin/sh
# Run this from the project's top. What a user's build has to prove again depends on which calls it
# reaches, and on its labels. So this puts each call alone in an inner package, and then all of them
# with each kind of label. A new program that says `must not panic` has to add it and release.
set -e
. slow/support/scratch.sh

# Each line has a call's name, and a way to count something with it.
cat > "$folder/calls" <<'END'
Segment.new Int(segments()[0].end.x)
Segment.contact Int(segments()[0].contact(segments()[1]) is not none)
find crossings.find(segments()).meetings.size
find_pairs crossings.find_pairs(segments()).size
find_pairs_without_joints crossings.find_pairs_without_joints(segments()).size
Path.open Path.open(label(), [(0, 0)]).points.size
Path.closed Path.closed(label(), [(0, 0)]).points.size
find_paths crossings.find_paths(paths()).meetings.size
END

# A call that's added to the package has to be added there too.
sed -n 's/^pub fn \([A-Za-z_.]*\).*/\1/p' crossings*.stet | sort > "$folder/names"
cut -d ' ' -f 1 "$folder/calls" | sort | diff "$folder/names" -

# Takes a type of label, a value of it, lines of the table, and any `must` line for the inner
# package. Each call has to count 1.
try_calls() {
  new_inner <<END
pub module

$4

import local/crossings { EmptyPath, OutOfRange, Path, Segment }

pub unique type Ticket { number: Int }
pub type Tree = leaf | branch(List<Tree>)

fn halve(n: Int) -> Int { n / 2 }

fn label() -> $1 { $2 }

fn segments() -> [Segment<$1>; 2] {
  [Segment.new(label(), (0, 0), (1, 1)), Segment.new(label(), (0, 1), (1, 0))]
}

fn paths() -> [Path<$1>; 2] {
  [Path.open(label(), [(0, 0), (1, 1)]), Path.open(label(), [(0, 1), (1, 0)])]
}

pub fn counts() -> List<Int> fails EmptyPath | OutOfRange {
  var found = List<Int>()
$(echo "$3" | sed 's/^[^ ]* \(.*\)/  found.push(\1)/')
  found
}
END
  new_project app tool
  add ../inner local/inner
  expect_release_prints "$(echo "$3" | sed 's/.*/1/')" <<'END'
must not panic

import local/inner

fn main() {
  for count in inner.counts() { Console.print("{count}") }
}
END
}

while read -r line; do
  try_calls Int 7 "$line" < /dev/null
  try_calls Text '"a"' "$line" "must not panic" < /dev/null
done < "$folder/calls"

all=$(cat "$folder/calls")
try_calls Text '"a"' "$all"
try_calls Str '"a"' "$all"
try_calls F64 '0.0 / 0.0' "$all"
try_calls 'Int?' none "$all"
try_calls Ticket 'Ticket { number: 1 }' "$all"
try_calls Tree ':branch([:leaf])' "$all"
try_calls 'fn(Int) -> Int' halve "$all"
