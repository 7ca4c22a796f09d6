// Runs the package on large drawings whose answers are known, and prints how long each takes.
// Testing every pair of a million segments would take most of an hour, so the time limit only
// allows a sweep.
import crossings { Segment }
import random

import ./support/timing { check_time, timed }

const million = 1_000_000
const far = crossings.max_coordinate
const time_limit = 60s

data Counts { meetings: Int = 0, stretches: Int = 0, names: Int = 0 }

fn counts_of(segments: [Segment<Int>]) -> Counts {
  report = crossings.find(segments)
  Counts {
    meetings: report.meetings.size,
    stretches: report.stretches.size,
    names: report.meetings.sum(it => it.segments.size)
      + report.stretches.sum(it => it.segments.size),
  }
}

fn check(drawing: Str, segments: [Segment<Int>], expected: Counts) {
  elapsed = timed(drawing, expected, () => counts_of(segments))
  check_time(elapsed, time_limit)
}

fn check_pairs(segments: [Segment<Int>], expected: Int) {
  elapsed = timed("  as pairs", expected, () => crossings.find_pairs(segments).size)
  check_time(elapsed, time_limit)
}

fn check_without_joints(segments: [Segment<Int>], expected: Int) {
  elapsed =
    timed("  without joints", expected, () => crossings.find_pairs_without_joints(segments).size)
  check_time(elapsed, time_limit)
}

// Returns `count` segments in a random order.
fn draw(count: Size, ends: fn(Int) -> ((Int, Int), (Int, Int))) -> List<Segment<Int>> {
  var rng = random.new(1)
  var segments = List.filled_by(count, i => {
    (start, end) = ends(i)
    Segment.new(i, start, end)
  })

  rng.shuffle(edit segments)
  segments
}

// Every one of the first thousand crosses every one of the second, nearly always at a fraction.
fn mesh_wire(i: Int) -> ((Int, Int), (Int, Int)) {
  at = i % 1000 * 1_000_003 - far / 2
  if i < 1000 { ((-far, at), (far, at + 7 * i)) } else { ((at, -far), (at + 11 * i, far)) }
}

// Each of 700 by 700 junctions has a street to the east and one to the north.
fn street(i: Int) -> ((Int, Int), (Int, Int)) {
  (x, y) = (i / 2 % 700, i / 2 / 700)
  ((x, y), if i % 2 == 0 { (x + 1, y) } else { (x, y + 1) })
}

// A third of them reach (0, 0) from the west, a third leave it to the east, and the rest stay
// there.
fn spoke(i: Int) -> ((Int, Int), (Int, Int)) {
  (
    (0, 0),
    if i % 3 == 2 {
      (0, 0)
    } else {
      (if i % 3 == 0 { -far } else { far }, i)
    },
  )
}

fn main() {
  streets = draw(980_000, street)
  check("a street map", streets, Counts { meetings: 490_000, names: 2 * 980_000 - 2 * 700 })

  // Four streets meet at an inner junction, three on the west and south edges, and two at (0, 0).
  check_pairs(streets, 699 * 699 * 6 + 2 * 699 * 3 + 1)
  check_without_joints(streets, 0)

  // Their boxes all overlap, and the sweep line cuts all of them at once.
  parallel =
    draw(million, i => ((i * 7919 % million, i * 7919 % million + i), (far / 2, far / 2 + i)))
  check("a million long diagonals that never meet", parallel, Counts {})
  check_pairs(parallel, 0)
  check_without_joints(parallel, 0)

  mesh = draw(2000, mesh_wire)
  check("a million crossings", mesh, Counts { meetings: million, names: 2 * million })
  check_pairs(mesh, million)
  check_without_joints(mesh, million)

  star = draw(million, i => ((-far, i), (far - 1, 1 - i)))
  check("a million segments through one point", star, Counts { meetings: 1, names: million })

  // Every two make a joint, so there's no time to visit the joints.
  hub = draw(million, spoke)
  check("a million segments that end at one point", hub, Counts { meetings: 1, names: million })
  check_without_joints(hub, 0)

  pierced = hub + [Segment.new(million, (0, -1), (0, 1))]
  check("the same, and one through it", pierced, Counts { meetings: 1, names: million + 1 })
  check_without_joints(pierced, million)

  pile = draw(million, _ => ((-far, -far), (far, far)))
  check("a million copies of one segment", pile, Counts { stretches: 1, names: million })

  shingles = draw(million, i => ((0, 2 * i), (0, 2 * i + 3)))
  counts = Counts { stretches: million - 1, names: 2 * (million - 1) }
  check("a million vertical segments that overlap in turn", shingles, counts)
  check_pairs(shingles, million - 1)
  check_without_joints(shingles, million - 1)
}
