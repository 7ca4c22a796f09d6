// The points that callers give, and the exact points where segments meet.

must only panic explicitly

import ./fraction { Fraction }

// At this bound the cross product of two segments fits in an Int, and the test of which side of a
// segment a crossing is on fits in an i128.
pub const max_coordinate = 1_000_000_000

pub type Coordinate = Int where -max_coordinate <= it <= max_coordinate

// Points are ordered by x and then by y, which is the order in which the sweep reaches them.
pub data Point { x: Coordinate, y: Coordinate }

pub Point is Ordered

pub Point is Shown {
  fn text(self) -> Text { "({@x}, {@y})" }
}

pub data ExactPoint { x: Fraction, y: Fraction }

pub ExactPoint is Shown {
  fn text(self) -> Text { "({@x}, {@y})" }
}

// The sweep's form of an exact point, at `(floor.x + x_rest / scale, floor.y + y_rest / scale)`.
// Sharing one denominator keeps products small, and not reducing it saves time. So `==` can miss
// that two positions are the same point: use `compare`.
pub data Position { floor: Point, x_rest: Int, y_rest: Int, scale: Int }
  where 0 <= x_rest < scale, 0 <= y_rest < scale

pub fn position_of(point: Point) -> Position {
  Position { floor: point, x_rest: 0, y_rest: 0, scale: 1 }
}

pub fn Position.is_at(self, point: Point) -> Bool {
  @x_rest == 0 and @y_rest == 0 and @floor == point
}

// Returns -1, 0 or 1 as this position is before, at or after the other, by x and then by y.
pub fn Position.compare(self, other: Position) -> Int {
  by_x = fraction.compare_mixed(@floor.x, @x_rest, @scale, other.floor.x, other.x_rest, other.scale)
  if by_x != 0 { return by_x }
  fraction.compare_mixed(@floor.y, @y_rest, @scale, other.floor.y, other.y_rest, other.scale)
}

pub fn Position.exact(self) -> ExactPoint {
  ExactPoint {
    x: fraction.mixed(@floor.x, @x_rest, @scale),
    y: fraction.mixed(@floor.y, @y_rest, @scale),
  }
}
