// The points that callers give, and the exact points where segments meet.

must not panic

import ./fraction { Fraction, sign_of }

// At this bound the cross product of two segments fits in an Int, and the test of which side of a
// segment a crossing is on fits in an i128.
pub const max_coordinate = 1_000_000_000

pub type Coordinate = Int where -max_coordinate <= it <= max_coordinate

// Points are ordered by x and then by y, which is the order in which the sweep reaches them.
pub data Point { x: Coordinate, y: Coordinate }

pub Point is Ordered

pub Point is Shown {
  fn text(self) -> Text { "({@x}, {@y})" }
}

pub data ExactPoint { x: Fraction, y: Fraction }

pub ExactPoint is Shown {
  fn text(self) -> Text { "({@x}, {@y})" }
}

// For claims: any point with rational coordinates, as `(x / scale, y / scale)`. Its numbers have no
// limit.
pub spec data Rational { x: Int, y: Int, scale: Int }

pub spec fn as_rational(point: Point) -> Rational { Rational { x: point.x, y: point.y, scale: 1 } }

pub spec fn Rational.is_point(self, point: Point) -> Bool {
  @x == point.x * @scale and @y == point.y * @scale
}

pub spec fn Rational.is_exact(self, point: ExactPoint) -> Bool {
  @x * point.x.denominator == point.x.numerator() * @scale
    and @y * point.y.denominator == point.y.numerator() * @scale
}

pub spec fn value_of(point: ExactPoint) -> Rational {
  opaque
  Rational {
    x: point.x.numerator() * point.y.denominator,
    y: point.y.numerator() * point.x.denominator,
    scale: point.x.denominator * point.y.denominator,
  }
}

// Whether one point comes before another, by x and then by y.
pub spec fn is_before(a: ExactPoint, b: ExactPoint) -> Bool {
  opaque
  a.x.compare(b.x) < 0 or (a.x == b.x and a.y.compare(b.y) < 0)
}

// The sweep's form of an exact point, at `(floor.x + x_rest / scale, floor.y + y_rest / scale)`.
// Sharing one denominator keeps products small, and not reducing it saves time. So `==` can miss
// that two positions are the same point: use `compare`.
pub data Position { floor: Point, x_rest: Int, y_rest: Int, scale: Int }
  where 0 <= x_rest < scale, 0 <= y_rest < scale

pub spec fn Position.value(self) -> Rational {
  Rational { x: @floor.x * @scale + @x_rest, y: @floor.y * @scale + @y_rest, scale: @scale }
}

// For proofs: a whole number that grows along the sweep's order. Two positions have the same rank
// only if they're the same point, so reasoning about order needs no fractions. In fine units a
// coordinate is below 2^157, so multiplying x by 2^160 makes it outweigh any y.
pub spec fn Position.rank(self) -> Int {
  opaque

  claim 0 <= result < final_rank()

  fraction.in_fine_units(@floor.x + max_coordinate, @x_rest, @scale) * (1 << 160)
    + fraction.in_fine_units(@floor.y + max_coordinate, @y_rest, @scale)
}

pub spec fn Point.rank(self) -> Int {
  opaque

  claim 0 <= result < final_rank()

  ((@x + max_coordinate) * (1 << 160) + @y + max_coordinate) * (1 << 126)
}

// A rank that's beyond every point.
pub spec fn final_rank() -> Int { 1 << 320 }

pub proof fn ranks_are_in_order(a: Position, b: Position) {
  claim a.compare(b) == sign_of(a.rank() - b.rank())

  spec (m, n) = (a.floor, b.floor)
  spec shift = max_coordinate
  fraction.fine_units_keep_order(m.x + shift, a.x_rest, a.scale, n.x + shift, b.x_rest, b.scale)
  fraction.fine_units_keep_order(m.y + shift, a.y_rest, a.scale, n.y + shift, b.y_rest, b.scale)
}

pub proof fn point_ranks_are_in_order(a: Point, b: Point) {
  claim (a < b) == (a.rank() < b.rank()) and (a == b) == (a.rank() == b.rank())
}

pub proof fn rank_at_point(position: Position, point: Point) {
  claim position.is_at(point) == (position.rank() == point.rank())

  ranks_are_in_order(position, position_of(point))
}

pub fn position_of(point: Point) -> Position {
  claim result.rank() == point.rank()

  Position { floor: point, x_rest: 0, y_rest: 0, scale: 1 }
}

pub fn Position.is_at(self, point: Point) -> Bool {
  claim result == @value().is_point(point)

  @x_rest == 0 and @y_rest == 0 and @floor == point
}

// Returns -1, 0 or 1 as this position is before, at or after the other, by x and then by y.
pub fn Position.compare(self, other: Position) -> Int {
  spec x_gap = @value().x * other.scale - other.value().x * @scale
  spec y_gap = @value().y * other.scale - other.value().y * @scale

  claim result == sign_of(if x_gap != 0 { x_gap } else { y_gap })

  by_x = fraction.compare_mixed(@floor.x, @x_rest, @scale, other.floor.x, other.x_rest, other.scale)
  if by_x != 0 { return by_x }
  fraction.compare_mixed(@floor.y, @y_rest, @scale, other.floor.y, other.y_rest, other.scale)
}

pub fn Position.exact(self) -> ExactPoint {
  claim @value().is_exact(result)

  ExactPoint {
    x: fraction.mixed(@floor.x, @x_rest, @scale),
    y: fraction.mixed(@floor.y, @y_rest, @scale),
  }
}

pub proof fn exact_keeps_order(a: Position, b: Position) {
  require a.rank() < b.rank()

  claim is_before(a.exact(), b.exact())

  spec (p, q) = (a.exact(), b.exact())
  ranks_are_in_order(a, b)
  same_values_compare_alike(p.x, a.value().x, a.scale, q.x, b.value().x, b.scale)
  same_values_compare_alike(p.y, a.value().y, a.scale, q.y, b.value().y, b.scale)
  fraction.equal_means_same_value(p.x, q.x)
}

proof fn same_values_compare_alike(
  f: Fraction,
  m: Int,
  m_scale: Int,
  g: Fraction,
  n: Int,
  n_scale: Int,
) {
  require m_scale > 0, m * f.denominator == f.numerator() * m_scale
  require n_scale > 0, n * g.denominator == g.numerator() * n_scale

  claim f.compare(g) == sign_of(m * n_scale - n * m_scale)
}
