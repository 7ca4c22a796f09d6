// Compares the package with the model, on drawings that are full of special cases.
import crossings { Pair, Segment }
import random

import ./drawing { Ends, draw_two_points, far, numbered }
import ./model

type Style =
  | crowded    // A grid so small that most segments share points, or have no length.
  | roomy      // A grid on which most crossings are at fractions.
  | wiring     // Only level, vertical and diagonal segments, so that many overlap.
  | one_line   // Segments that all lie on the same line.
  | fan        // Segments that pass through one of a few points that are off the grid.
  | hub        // Segments that end at one point or pass through it, in just a few directions.
  | stretched  // A small grid, spread over the whole range.
  | corners    // Ends within a few units of the range's corners, so crossings are very close.
  | anywhere

fn draw_ends(style: Style, edit rng: random.Rng) -> Ends {
  match style {
    :crowded => draw_two_points(:around(2), edit rng)
    :roomy => draw_two_points(:around(20), edit rng)
    :wiring => {
      (x, y) = (rng.between(-3, 3), rng.between(-3, 3))
      (dx, dy, length) = (rng.between(-1, 1), rng.between(-1, 1), rng.below(7))
      ((x, y), (x + dx * length, y + dy * length))
    }
    :one_line => {
      (a, b) = (rng.below(12), rng.below(12))
      ((2 * a, -3 * a), (2 * b, -3 * b))
    }
    :fan => {
      (x, y) = (rng.between(-6, 6), rng.between(-6, 6))
      ((x, y), (rng.between(-1, 1) - 2 * x, rng.between(-1, 1) - 2 * y))
    }
    :hub => {
      (dx, dy) = (rng.between(-1, 1), rng.between(-1, 1))
      (back, on) = (rng.below(2), rng.below(3))
      ((-dx * back, -dy * back), (dx * on, dy * on))
    }
    :stretched => draw_two_points(:stretched, edit rng)
    :corners => draw_two_points(:corners, edit rng)
    :anywhere => draw_two_points(:around(far), edit rng)
  }
}

fn draw_many(count: Size, style: Style, edit rng: random.Rng) -> List<Segment<Int>> {
  numbered(List.filled_by(count, _ => draw_ends(style, edit rng)))
}

fn draw(style: Style, edit rng: random.Rng) -> List<Segment<Int>> {
  draw_many(rng.below(20), style, edit rng)
}

fn meetings_of(segments: [Segment<Int>]) -> List<Text> {
  crossings.find(segments).meetings.map(meeting => {
    expect meeting.segments.all(it => it.label == segments[it.index].label)
    names = meeting.segments.map(it => if it.ends_here { "[{it.label}]" } else { "{it.label}" })
    "{meeting.kind} {meeting.point} {names.join(" ")}"
  })
}

fn stretches_of(segments: [Segment<Int>]) -> List<Text> {
  crossings.find(segments).stretches.map(stretch => {
    expect stretch.segments.all(it => it.label == segments[it.index].label)
    labels: List<Int> = stretch.segments.map(it => it.label)
    "{stretch.start} {stretch.end} {labels}"
  })
}

fn described(pairs: [Pair<Int>], segments: [Segment<Int>]) -> List<Text> {
  pairs.map(pair => {
    expect [pair.first, pair.second].all(it => it.label == segments[it.index].label)
    "{pair.first.label} {pair.second.label} {pair.contact}"
  })
}

fn expect_same_as_model(segments: [Segment<Int>]) {
  expect meetings_of(segments) == model.meetings(segments)
  expect stretches_of(segments) == model.stretches(segments)
  expect described(crossings.find_pairs(segments), segments)
    == model.pairs(segments, with_joints: true)
  expect described(crossings.find_pairs_without_joints(segments), segments)
    == model.pairs(segments, with_joints: false)
}

test "the sweep finds what testing every pair finds" (seed: u32) {
  var rng = random.new(seed)
  for style in Style.all { expect_same_as_model(draw(style, edit rng)) }
}

test "it does so for any three segments on a grid of nine points" {
  var all = List<Ends>()
  for a in 0..9 {
    for b in a..9 { all.push(((a / 3, a % 3), (b / 3, b % 3))) }
  }

  for i in 0..all.size {
    for j in i..all.size {
      for k in j..all.size { expect_same_as_model(numbered([all[i], all[j], all[k]])) }
    }
  }
}

test "it does so when the sweep line cuts several blocks' worth of segments" {
  var rng = random.new(each(1, 2))

  // Long, nearly level segments, then a fan through one point, and then a few vertical ones.
  var ends =
    List.filled_by(300, row => ((rng.below(9), row), (rng.between(20, 29), row + rng.below(4))))
  for i in 0..150 { ends.push(((40, i), (41, 149 - i))) }
  for x in [5, 15, 40] { ends.push(((x, -1), (x, 400))) }
  expect_same_as_model(numbered(ends))
}

// The most segments that the sweep line cuts at once.
fn widest_cut(segments: [Segment<Int>]) -> Int {
  cuts = segments.map(segment => {
    here = min(segment.start, segment.end)
    segments.count(it => min(it.start, it.end) <= here < max(it.start, it.end))
  })

  cuts.max() else 0
}

test "it does so in every style, when the sweep line cuts more than a block" {
  style = each(Style.all)
  var rng = random.new(each(1, 2))
  segments = draw_many(if style == :wiring { 700 } else { 320 }, style, edit rng)
  expect widest_cut(segments) > 128
  expect_same_as_model(segments)
}

// All that `find` reports, in a form that doesn't depend on the segments' positions in the input.
fn summary_of(segments: [Segment<Int>]) -> List<Text> {
  report = crossings.find(segments)
  meetings = report.meetings.map(meeting => {
    names: List<(Int, Bool)> = meeting.segments.map(it => (it.label, it.ends_here))
    "{meeting.kind} {meeting.point} {names.sorted()}"
  })

  meetings + report.stretches.map(stretch => {
    labels: List<Int> = stretch.segments.map(it => it.label)
    "{stretch.start} {stretch.end} {labels.sorted()}"
  })
}

test "shuffling the segments and swapping their ends changes nothing" (seed: u32) {
  var rng = random.new(seed)
  for style in Style.all {
    segments = draw(style, edit rng)
    var shuffled = segments.map(it => {
      if rng.chance(0.5) { Segment { ..it, start: it.end, end: it.start } } else { it }
    })

    rng.shuffle(edit shuffled)
    expect summary_of(shuffled) == summary_of(segments)
  }
}

test "subtracting an origin moves the results by just that much" (seed: u32) {
  var rng = random.new(seed)
  for style in [Style.crowded, Style.roomy, Style.wiring, Style.one_line, Style.fan, Style.hub] {
    segments = draw(style, edit rng)
    (x, y) = (rng.between(99 - far, far - 99), rng.between(99 - far, far - 99))
    moved = segments.map(
      it => Segment.new(it.label, (it.start.x - x, it.start.y - y), (it.end.x - x, it.end.y - y))
    )

    expect report_from(moved, x, y) == report_from(segments, 0, 0)
  }
}

// All that `find` reports, with an origin added back as README.md says.
fn report_from(segments: [Segment<Int>], x: Int, y: Int) -> List<Text> {
  report = crossings.find(segments)
  meetings = report.meetings.map(meeting => {
    point = [(meeting.point.x, x), (meeting.point.y, y)].map(
      ((value, offset)) => (value.numerator() + i128(offset) * value.denominator, value.denominator)
    )

    "{meeting.kind} {point} {meeting.segments.map(it => (it.index, it.ends_here))}"
  })

  meetings + report.stretches.map(stretch => {
    ends = [stretch.start, stretch.end].map(it => (it.x + x, it.y + y))
    "{ends} {stretch.segments.map(it => it.index)}"
  })
}
