// Runs `find_paths` on large drawings whose answers are known, and prints how long each takes. In
// each, trying every two passes or stopping at every point for every path would take far too long.
import crossings { Path }

import ./support/timing { check_time, timed }

const many = 100_000
const million = 1_000_000
const time_limit = 20s

// `corners` is how many points the stretches list.
data Counts {
  crossings: Int = 0,
  touches: Int = 0,
  passes: Int = 0,
  stretches: Int = 0,
  rings: Int = 0,
  corners: Int = 0,
  runs: Int = 0,
}

fn counts_of(paths: [Path<Int>]) -> Counts {
  report = crossings.find_paths(paths)
  Counts {
    crossings: report.meetings.count(it => it.kind == :crossing),
    touches: report.meetings.count(it => it.kind == :touch),
    passes: report.meetings.sum(it => it.passes.size),
    stretches: report.stretches.size,
    rings: report.stretches.count(it => it.is_ring),
    corners: report.stretches.sum(it => it.points.size),
    runs: report.stretches.sum(it => it.paths.size),
  }
}

fn check(drawing: Str, paths: [Path<Int>], expected: Counts) {
  elapsed = timed(drawing, expected, () => counts_of(paths))
  check_time(elapsed, time_limit)
}

// Returns an open path for each number from 1 to `count`.
fn draw(count: Size, pairs: fn(Int) -> List<(Int, Int)>) -> List<Path<Int>> {
  List.filled_by(count, i => Path.open(i, pairs(i + 1)))
}

fn zigzag(count: Size, row: Int) -> List<(Int, Int)> {
  List.filled_by(count, x => (x, 2 * row + x % 2))
}

fn check_shared_points() {
  var nested = draw(many, i => [(i, 1), (0, 0), (i, -1)])
  check("bends that touch at one point", nested, Counts { touches: 1, passes: many })

  nested.push(Path.open(0, [(-1, 0), (1, 0)]))
  check("  and a path that crosses them", nested, Counts { crossings: 1, passes: many + 1 })

  fork = draw(many, i => [(-1, 0), (0, 0), (i, 1)])
  check("paths that part at one point", fork, Counts { stretches: 1, corners: 2, runs: many })

  petals = List.filled_by(3 * many, i => if i % 3 == 0 { (0, 0) } else { (i, 1) })
  check("one path through one point", [Path.closed(0, petals)], Counts { touches: 1, passes: many })
}

fn check_shared_stretches() {
  line = draw(many, i => [(0, 0), (i, 0), (many + 1, 0)])
  counts = Counts { stretches: 1, corners: 2, runs: many }
  check("a stretch with a different point in each path", line, counts)

  to_and_fro = Path.closed(0, List.filled_by(many, i => (i % 2, 0)))
  check("one path along one stretch", [to_and_fro], counts)

  winding = draw(1000, _ => zigzag(1000, 0))
  check("a winding stretch", winding, Counts { stretches: 1, corners: 1000, runs: 1000 })

  parcel = Path.closed(0, zigzag(million / 2, 0) + [(million, -1), (0, -1)])
  ring = Counts { stretches: 1, rings: 1, corners: million / 2 + 2, runs: 2 }
  check("a long ring", [parcel, parcel], ring)
}

fn main() {
  check("a thousand wires of a thousand legs", draw(1000, row => zigzag(1001, row)), Counts {})

  // Each crossing has to find its position among the road's points.
  var street = draw(many, i => [(10 * i - 5, -1), (10 * i - 4, 1)])
  street.push(Path.open(0, List.filled_by(million + 1, x => (x, 0))))
  check("a straight road of a million points", street, Counts { crossings: many, passes: 2 * many })

  check_shared_points()
  check_shared_stretches()
}
