import random

import ./points { Point }

fn indexes(strands: [Strand]) -> List<Int> { strands.map(strand => strand.index) }

// Describes each stop by its point, and by the strands that arrive, start and leave there.
fn stops_of(rows: [(Int, Int, Int, Int)], block_size: Int = 128) -> List<Text> {
  spans = rows.map(((x1, y1, x2, y2)) => {
    geometry.span_between(Point { x: x1, y: y1 }, Point { x: x2, y: y2 })
  })

  var line = Sweep.new(spans), stops = List<Text>()
  line.active = BlockList.new(block_size)
  while line.next_stop() is some(stop) {
    lists = [indexes(stop.arriving), indexes(stop.starting), indexes(stop.leaving)]
    stops.push("{stop.position.exact()} {lists[0]} {lists[1]} {lists[2]}")
  }

  stops
}

test "there are no stops without segments" { expect stops_of([]).is_empty() }

test "two strands change places where they cross" {
  expect stops_of([(0, 0, 3, 1), (3, 0, 0, 1)]) == [
    "(0, 0) [] [0] [0]",
    "(0, 1) [] [1] [1]",
    "(3/2, 1/2) [0, 1] [] [1, 0]",
    "(3, 0) [1] [] []",
    "(3, 1) [0] [] []",
  ]
}

test "the sweep climbs a vertical strand, and stops at one of no length" {
  expect stops_of([(1, 0, 1, 4), (0, 1, 2, 1), (1, 3, 1, 3)]) == [
    "(0, 1) [] [1] [1]",
    "(1, 0) [] [0] [0]",
    "(1, 1) [0, 1] [] [1, 0]",
    "(1, 3) [0] [2] [0]",
    "(1, 4) [0] [] []",
    "(2, 1) [1] [] []",
  ]
}

test "a crossing is found when the strand between two others ends" {
  expect stops_of([(1, 0, 9, 8), (0, 4, 2, 4), (1, 8, 9, 0)]).has("(5, 4) [0, 2] [] [2, 0]")
}

test "the stops are the same when every change crosses the edge of a block" (seed: u32) {
  var rng = random.new(seed)
  (reach, unit) = each((2, 1), (20, 1), (2, points.max_coordinate / 2), (points.max_coordinate, 1))
  rows = List.filled_by(30, _ => {
    numbers = List.filled_by(4, _ => rng.between(-reach, reach) * unit)
    (numbers[0], numbers[1], numbers[2], numbers[3])
  })

  expect stops_of(rows, block_size: each(2, 3)) == stops_of(rows)
}

type Order = upward | downward | shuffled

fn in_order(order: Order, count: Size, edit rng: random.Rng) -> List<Int> {
  var numbers = List.filled_by(count, i => if order == :downward { count - i } else { i })
  if order == :shuffled { rng.shuffle(edit numbers) }
  numbers
}

// Wires that never cross, and are all on the sweep line at once. They start and end in the given
// orders. With no order to start in, they fan out from one point.
fn wires(count: Size, starting: Order?, ending: Order) -> List<Span> {
  var rng = random.new(1)
  starts = starting.map(order => in_order(order, count, edit rng))
  ends = in_order(ending, count, edit rng)
  List.filled_by(count, row => {
    start = if starts is some(xs) { Point { x: xs[row], y: row } } else { Point { x: 0, y: 0 } }
    geometry.span_between(start, Point { x: 2 * count + ends[row], y: row })
  })
}

// What a sweep may have to move: all the blocks whenever their number changes, and at any stop, the
// strands of one block.
data Moves { blocks: Int = 0, largest_block: Int = 0 }

fn moves_of(spans: [Span]) -> Moves {
  var line = Sweep.new(spans), moves = Moves {}, block_count = 0
  while line.next_stop() is not none {
    if line.active.blocks.size == block_count { continue }
    block_count = line.active.blocks.size
    moves.blocks += block_count
    for block in line.active.blocks { moves.largest_block = max(moves.largest_block, block.size) }
  }

  moves
}

// This counts moves, since a clock only notices them with several million strands on the line.
test "the work of keeping the line in order grows far more slowly than the number of pairs" {
  starting = each(none, some(Order.upward), some(Order.downward), some(Order.shuffled))
  ending = each(Order.all)
  few = moves_of(wires(4_000, starting, ending))
  many = moves_of(wires(32_000, starting, ending))

  // Eight times the wires make 64 times the pairs. The work for each wire may only triple.
  expect many.blocks <= 8 * 3 * few.blocks
  expect many.largest_block <= 3 * few.largest_block
}
