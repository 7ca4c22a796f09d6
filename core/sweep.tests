import random

import ./points { Point }

fn indexes(strands: [Strand]) -> List<Int> { strands.map(strand => strand.index) }

// Describes each stop by its point, and by the strands that arrive, start and leave there.
fn stops_of(rows: [(Int, Int, Int, Int)], block_size: Int = 128) -> List<Text> {
  spans = rows.map(((x1, y1, x2, y2)) => {
    geometry.span_between(Point { x: x1, y: y1 }, Point { x: x2, y: y2 })
  })

  var line = Sweep.new(spans), stops = List<Text>()
  line.active = BlockList.new(block_size)
  while line.next_stop() is some(stop) {
    lists = [indexes(stop.arriving), indexes(stop.starting), indexes(stop.leaving)]
    stops.push("{stop.position.exact()} {lists[0]} {lists[1]} {lists[2]}")
  }

  stops
}

test "there are no stops without segments" { expect stops_of([]).is_empty() }

test "two strands change places where they cross" {
  expect stops_of([(0, 0, 3, 1), (3, 0, 0, 1)]) == [
    "(0, 0) [] [0] [0]",
    "(0, 1) [] [1] [1]",
    "(3/2, 1/2) [0, 1] [] [1, 0]",
    "(3, 0) [1] [] []",
    "(3, 1) [0] [] []",
  ]
}

test "the sweep climbs a vertical strand, and stops at one of no length" {
  expect stops_of([(1, 0, 1, 4), (0, 1, 2, 1), (1, 3, 1, 3)]) == [
    "(0, 1) [] [1] [1]",
    "(1, 0) [] [0] [0]",
    "(1, 1) [0, 1] [] [1, 0]",
    "(1, 3) [0] [2] [0]",
    "(1, 4) [0] [] []",
    "(2, 1) [1] [] []",
  ]
}

test "a crossing is found when the strand between two others ends" {
  expect stops_of([(1, 0, 9, 8), (0, 4, 2, 4), (1, 8, 9, 0)]).has("(5, 4) [0, 2] [] [2, 0]")
}

test "the stops are the same when every change crosses the edge of a block" (seed: u32) {
  var rng = random.new(seed)
  (reach, unit) = each((2, 1), (20, 1), (2, points.max_coordinate / 2), (points.max_coordinate, 1))
  rows = List.filled_by(30, _ => {
    numbers = List.filled_by(4, _ => rng.between(-reach, reach) * unit)
    (numbers[0], numbers[1], numbers[2], numbers[3])
  })

  expect stops_of(rows, block_size: each(2, 3)) == stops_of(rows)
}
