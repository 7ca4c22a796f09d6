// Compares `find_paths` with the model, on drawings that are full of special cases.
import crossings { Path, Segment }
import random

import ./drawing { Spread, draw_point, draw_two_points }
import ./path_model

type Pairs = List<(Int, Int)>

table Style | spread: Spread {
  crowded   | :around(1)   // A grid so small that most points are shared or repeated.
  roomy     | :around(20)  // A grid on which most crossings are at fractions.
  streets   | :around(2)   // Short level and vertical steps, which often join, part and turn back.
  one_line  | :around(2)   // Paths that go to and fro on the same line.
  tracing   | :around(2)   // Paths that follow one loop for some way, or for more than a lap.
  hub       | :around(2)   // Paths that keep coming back to one point.
  stretched | :stretched   // A small grid, spread over the whole range.
  corners   | :corners     // Points near the range's corners, so directions are very close.
}

fn draw_pairs(style: Style, track: Pairs, edit rng: random.Rng) -> Pairs {
  var pairs: Pairs = [], last = draw_point(style.spread, edit rng)
  first = rng.below(track.size)
  count = if style == :tracing and rng.chance(0.5) { track.size } else { rng.between(1, 8) }
  for i in 0..count {
    step = rng.between(-2, 2)
    last = match style {
      :streets => if rng.chance(0.5) { (last.0 + step, last.1) } else { (last.0, last.1 + step) }
      :one_line => (2 * step, -3 * step)
      :tracing => track[(first + i) % track.size]
      :hub if i % 2 == 1 => (0, 0)
      else => draw_point(style.spread, edit rng)
    }

    pairs.push(last)
  }

  if rng.chance(0.5) { pairs.reverse() }
  pairs
}

fn path_of(label: Int, pairs: [(Int, Int)], is_closed: Bool) -> Path<Int> {
  if is_closed { Path.closed(label, pairs) } else { Path.open(label, pairs) }
}

// Each path's label is its index plus 100.
fn draw_many(count: Size, style: Style, edit rng: random.Rng) -> List<Path<Int>> {
  track = List.filled_by(rng.between(3, 6), _ => draw_point(style.spread, edit rng))
  List.filled_by(count, i => path_of(100 + i, draw_pairs(style, track, edit rng), rng.chance(0.5)))
}

fn draw(style: Style, edit rng: random.Rng) -> List<Path<Int>> {
  draw_many(rng.between(1, 5), style, edit rng)
}

fn meetings_of(paths: [Path<Int>]) -> List<Text> {
  crossings.find_paths(paths).meetings.map(meeting => {
    expect meeting.passes.all(it => it.label == paths[it.index].label)
    names = meeting.passes.map(it => {
      if it.ends_here { "[{it.index}:{it.position}]" } else { "{it.index}:{it.position}" }
    })

    "{meeting.kind} {meeting.point} {names.join(" ")}"
  })
}

fn stretches_of(paths: [Path<Int>]) -> List<Text> {
  crossings.find_paths(paths).stretches.map(stretch => {
    expect stretch.paths.all(it => it.label == paths[it.index].label)
    "{stretch.points} {stretch.is_ring} {stretch.paths.map(it => it.index)}"
  })
}

fn expect_same_as_model(paths: [Path<Int>]) {
  expect meetings_of(paths) == path_model.meetings(paths)
  expect stretches_of(paths) == path_model.stretches(paths)
}

test "paths meet and run together where the model says that they do" (seed: u32) {
  var rng = random.new(seed)
  for style in Style.all { expect_same_as_model(draw(style, edit rng)) }
}

test "they do for every path of up to five points on a grid of six" {
  for size in 1..=5 {
    for code in 0..6.pow(size) {
      pairs = List.filled_by(size, i => (code / 6.pow(i) % 3, code / 6.pow(i) / 3 % 2))
      for is_closed in [false, true] { expect_same_as_model([path_of(100, pairs, is_closed)]) }
    }
  }
}

test "they do when many paths are crowded together" {
  var rng = random.new(1)
  expect_same_as_model(draw_many(25, each(Style.all), edit rng))
}

// All that `find_paths` reports, apart from indexes, positions and the order of names.
fn summary_of(paths: [Path<Int>]) -> List<Text> {
  report = crossings.find_paths(paths)
  meetings = report.meetings.map(meeting => {
    names: List<(Int, Bool)> = meeting.passes.map(it => (it.label, it.ends_here))
    "{meeting.kind} {meeting.point} {names.sorted()}"
  })

  meetings + report.stretches.map(stretch => {
    labels: List<Int> = stretch.paths.map(it => it.label)
    "{stretch.points} {stretch.is_ring} {labels.sorted()}"
  })
}

// Returns another list for the same course. It may have more points along the legs, repeat some, go
// the other way, or start elsewhere if it's closed.
fn relisted(path: Path<Int>, edit rng: random.Rng) -> Path<Int> {
  var pairs: Pairs = []
  for i, a in path.points {
    pairs.push((a.x, a.y))
    b = path.points.get(i + 1) else if path.is_closed { path.points[0] } else { a }
    parts = max((b.x - a.x).abs().gcd((b.y - a.y).abs()), 1)
    for part in List.filled_by(rng.below(3), _ => rng.between(0, parts)).sorted() {
      pairs.push((a.x + (b.x - a.x) / parts * part, a.y + (b.y - a.y) / parts * part))
    }
  }

  if rng.chance(0.5) { pairs.reverse() }
  start = if path.is_closed { rng.below(pairs.size) } else { 0 }
  path_of(path.label, pairs[start..] + pairs[..start], path.is_closed)
}

test "where and how paths meet depends only on their course" (seed: u32) {
  var rng = random.new(seed)
  for style in Style.all {
    paths = draw(style, edit rng)
    var others = paths.map(path => relisted(path, edit rng))
    rng.shuffle(edit others)
    expect summary_of(others) == summary_of(paths)
    expect_same_as_model(others)
  }
}

test "open paths of two points get what those segments get" (seed: u32) {
  var rng = random.new(seed)
  for style in Style.all {
    ends = List.filled_by(rng.below(20), _ => draw_two_points(style.spread, edit rng))
    segments = ends.map(((start, end)) => Segment.new(0, start, end))
    paths = ends.map(((start, end)) => Path.open(0, [start, end]))
    (expected, found) = (crossings.find(segments), crossings.find_paths(paths))

    expect found.meetings.map(m => (m.point, m.kind, m.passes.map(it => (it.index, it.ends_here))))
      == expected.meetings.map(
        m => (m.point, m.kind, m.segments.map(it => (it.index, it.ends_here)))
      )
    expect found.stretches.map(s => ("{s.points}", s.is_ring, s.paths.map(it => it.index)))
      == expected.stretches.map(
        s => ("[{s.start}, {s.end}]", false, s.segments.map(it => it.index))
      )
  }
}

test "a path that never comes back on itself has nothing to report, however it bends" (seed: u32) {
  var rng = random.new(seed), x = 0
  pairs = List.filled_by(rng.between(1, 20), _ => {
    x += rng.between(1, 2)
    (x, rng.between(1, 3))
  })

  expect summary_of([Path.open(0, pairs)]).is_empty()
  expect summary_of([Path.closed(0, pairs + [(x, 0), (0, 0), (0, 3)])]).is_empty()
}
