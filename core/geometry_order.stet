// The geometry that the sweep's proofs rest on, in terms of ranks, so that they need no products.
//
// For a user's build: the terms that a `proved require` leads to call no code, so they spell out
// `dx` and `dy`. Those that needed a second definition for that are in restated.stet.

part of geometry

pub spec fn Span.start_rank(self) -> Int { @start.rank() }

pub spec fn Span.end_rank(self) -> Int {
  claim result >= @start_rank() and (result == @start_rank()) == (@start == @end)

  proof points.point_ranks_are_in_order(@start, @end)

  @end.rank()
}

pub spec fn Span.has_length(self) -> Bool { @start_rank() < @end_rank() }

// Positive if the position is above the span's line, negative if it's below, and 0 if it's on it.
pub spec fn Span.clearance(self, position: Position) -> Int {
  opaque
  @offset(position.value())
}

pub spec fn Span.reaches(self, position: Position) -> Bool {
  @start_rank() <= position.rank() <= @end_rank() and @clearance(position) == 0
}

// Any other span's steepness is below 2^94.
pub spec fn vertical_steepness() -> Int { 1 << 100 }

// A whole number that grows with the slope, and is the same only for spans that are parallel. The
// slope is raised by 2^31 so that it's never negative, and is in units of 2^-62, since two slopes
// differ by more than that.
pub spec fn Span.steepness(self) -> Int {
  opaque

  claim 0 <= result <= vertical_steepness()

  (dx, dy) = (@end.x - @start.x, @end.y - @start.y)
  if dx == 0 { vertical_steepness() } else { (dy + dx * (1 << 31)) * (1 << 62) / dx }
}

pub proof fn steeper_is_a_left_turn(a: Span, b: Span) {
  require a.has_length(), b.has_length()

  claim a.turn_to(b).sign() == sign_of(b.steepness() - a.steepness())

  if a.dx() > 0 and b.dx() > 0 {
    spec (m, n) = (a.dy() + a.dx() * (1 << 31), b.dy() + b.dx() * (1 << 31))
    fraction.rounding_keeps_order(m, a.dx(), n, b.dx(), 1 << 62)
    fraction.rounding_keeps_order(n, b.dx(), m, a.dx(), 1 << 62)
  }
}

// A position's distance along a direction that's so nearly level that it keeps the sweep's order,
// times its scale. This is the lean that lets a vertical span be treated like any other.
spec fn distance_along(x: Int, y: Int) -> Int { x * (1 << 160) + y }

spec fn lead(p: Position, q: Position) -> Int {
  distance_along(q.value().x, q.value().y) * p.scale
    - distance_along(p.value().x, p.value().y) * q.scale
}

proof fn lead_follows_rank(p: Position, q: Position) {
  claim sign_of(lead(p, q)) == sign_of(q.rank() - p.rank())

  points.ranks_are_in_order(q, p)

  // No difference in y is large enough to outweigh one in x.
  prove -(1 << 94) < p.value().y < 1 << 94 and -(1 << 94) < q.value().y < 1 << 94
}

spec fn Span.width(self) -> Int {
  opaque

  claim if @has_length() { result > 0 }

  distance_along(@dx(), @dy())
}

// Positive if b's line is above a's where the sweep line is at this position.
spec fn gap(a: Span, b: Span, position: Position) -> Int {
  opaque
  spec (over_a, over_b) = (a.clearance(position), b.clearance(position))
  claim if a.has_length() and b.has_length() {
    (if over_a >= 0 >= over_b { result >= 0 and (result == 0) == (over_a == over_b) })
      and (if over_a <= 0 <= over_b { result <= 0 and (result == 0) == (over_a == over_b) })
  }

  b.width() * a.clearance(position) - a.width() * b.clearance(position)
}

// The gap between two lines changes at a steady rate, which is the turn from one to the other.
proof fn gap_changes_steadily(a: Span, b: Span, p: Position, q: Position) {
  spec is_wider =
    (a.turn_to(b) > 0 and q.rank() > p.rank()) or (a.turn_to(b) < 0 and q.rank() < p.rank())
  spec is_level = a.turn_to(b) == 0 or q.rank() == p.rank()

  claim if is_wider and gap(a, b, p) >= 0 { gap(a, b, q) > 0 }
  claim if is_level { sign_of(gap(a, b, q)) == sign_of(gap(a, b, p)) }

  lead_follows_rank(p, q)
  prove gap(a, b, q) * p.scale - gap(a, b, p) * q.scale == a.turn_to(b) * lead(p, q)
}

pub proof fn reaches_is_holds(span: Span, position: Position) {
  claim span.reaches(position) == span.holds(position.value())

  held_is_between(span, position.value())
  points.ranks_are_in_order(position, points.position_of(span.start))
  points.ranks_are_in_order(position, points.position_of(span.end))
}

pub proof fn reaches_its_ends(span: Span, position: Position) {
  claim position.is_at(span.start) == (position.rank() == span.start_rank())
  claim position.is_at(span.end) == (position.rank() == span.end_rank())
  claim if span.has_end_at(position) { span.reaches(position) }

  points.rank_at_point(position, span.start)
}

pub proof fn same_rank_is_reached(span: Span, p: Position, q: Position) {
  require p.rank() == q.rank(), span.reaches(q)

  claim span.reaches(p)

  points.ranks_are_in_order(p, q)
  reaches_is_holds(span, q)
  same_is_held(span, p.value(), q.value())
}

// Putting a position in lowest terms doesn't move it onto or off a span, or its ends.
pub proof fn exact_is_the_same_point(span: Span, at: Position) {
  spec p = points.value_of(at.exact())

  claim span.holds(p) == span.reaches(at)
  claim (p.is_point(span.start) or p.is_point(span.end)) == span.has_end_at(at)

  spec q = points.value_of(at.exact())
  prove q.scale > 0 and q.is_exact(at.exact()) by { unfold points.value_of(at.exact()) }
  same_as_exact(q, at.value(), at.exact())
  reaches_is_holds(span, at)
  if span.holds(q) { same_is_held(span, at.value(), q) }
  if q.is_point(span.start) { same_as_point(at.value(), q, span.start) }
}

// Where a lower span rises through an upper one, or beyond every point if it doesn't.
pub spec fn swap_rank(lower: Span, upper: Span) -> Int {
  opaque
  if upper.turn_to(lower) > 0 and crosses(lower, upper) {
    crossing_of(lower, upper).rank()
  } else {
    points.final_rank()
  }
}

// The sweep has to stop by this rank, if the two spans are neighbors.
pub spec fn due_rank(lower: Span, upper: Span) -> Int {
  min(min(lower.end_rank(), upper.end_rank()), swap_rank(lower, upper))
}

// Whether the two are still in order as the sweep reaches a position: it isn't both under the lower
// one and over the upper one. If it's on both, they overlap, or the sweep is due to stop there.
pub spec fn arrive_in_order(lower: Span, upper: Span, at: Position) -> Bool {
  if lower.clearance(at) <= 0 <= upper.clearance(at) {
    lower.clearance(at) == upper.clearance(at)
      and (lower.steepness() == upper.steepness()
        or (lower.steepness() > upper.steepness() and at.rank() == due_rank(lower, upper)))
  } else {
    true
  }
}

// Whether two spans that the sweep line cuts at a position are in order just after it.
pub spec fn leave_in_order(lower: Span, upper: Span, at: Position) -> Bool {
  lower.start_rank() <= at.rank() < lower.end_rank()
    and upper.start_rank() <= at.rank() < upper.end_rank()
    and lower.clearance(at) >= 0 >= upper.clearance(at)
    and (lower.clearance(at) != upper.clearance(at) or lower.steepness() <= upper.steepness())
}

// The heart of the sweep: two spans that are in order stay so until they cross or one of them ends.
pub proof fn order_lasts(lower: Span, upper: Span, from: Position, to: Position) {
  require leave_in_order(lower, upper, from), from.rank() < to.rank() <= due_rank(lower, upper)

  claim arrive_in_order(lower, upper, to)

  steeper_is_a_left_turn(lower, upper)
  gap_changes_steadily(lower, upper, from, to)
  if lower.turn_to(upper) < 0 and gap(lower, upper, to) <= 0 {
    if gap(lower, upper, to) < 0 or to.rank() < min(lower.end_rank(), upper.end_rank()) {
      changing_sides_is_crossing(lower, upper, from, to)
      gap_closes_at_swap(lower, upper, to)
    }
  }
}

pub proof fn swap_is_ahead(lower: Span, upper: Span, from: Position) {
  require leave_in_order(lower, upper, from)

  claim swap_rank(lower, upper) > from.rank()

  steeper_is_a_left_turn(lower, upper)
  if lower.turn_to(upper) < 0 and crosses(lower, upper) { gap_closes_at_swap(lower, upper, from) }
}

pub proof fn swap_is_on_both(lower: Span, upper: Span, at: Position) {
  require swap_rank(lower, upper) == at.rank()

  claim lower.reaches(at) and upper.reaches(at)

  spec crossing = crossing_of(lower, upper)
  reaches_is_holds(lower, crossing)  // The crossing is on both spans,
  reaches_is_holds(upper, crossing)
  same_rank_is_reached(lower, at, crossing)
  same_rank_is_reached(upper, at, crossing)  // and so is any position of the same rank.
}

proof fn gap_closes_at_swap(lower: Span, upper: Span, at: Position) {
  require lower.turn_to(upper) < 0, crosses(lower, upper)

  claim sign_of(gap(lower, upper, at)) == sign_of(swap_rank(lower, upper) - at.rank())

  spec crossing = crossing_of(lower, upper)
  gap_changes_steadily(lower, upper, crossing, at)
  gap_changes_steadily(lower, upper, at, crossing)
}

proof fn changing_sides_is_crossing(lower: Span, upper: Span, from: Position, to: Position) {
  spec first_end = min(lower.end_rank(), upper.end_rank())

  require leave_in_order(lower, upper, from), lower.turn_to(upper) < 0, gap(lower, upper, from) > 0
  require to.rank() <= first_end, gap(lower, upper, to) <= 0
  require to.rank() < first_end or gap(lower, upper, to) < 0

  claim crosses(lower, upper)

  prove every end in [lower.start, upper.start] {
    gap(lower, upper, points.position_of(end)) > 0
  } by {
    gap_changes_steadily(lower, upper, from, points.position_of(end))
  }

  prove every end in [lower.end, upper.end] { gap(lower, upper, points.position_of(end)) < 0 } by {
    gap_changes_steadily(lower, upper, points.position_of(end), to)
  }

  clearance_of_ends(lower, upper)
  clearance_of_ends(upper, lower)
}

proof fn clearance_of_ends(span: Span, other: Span) {
  spec (start, end) = (points.position_of(span.start), points.position_of(span.end))

  claim span.clearance(start) == 0 and other.clearance(start) == other.side(span.start)
  claim span.clearance(end) == 0 and other.clearance(end) == other.side(span.end)
}

// The first point that two spans share. Spans that are apart get a position that means nothing.
pub spec fn contact_start(a: Span, b: Span) -> Position {
  opaque
  match contact(a, b) {
    some(:crossing(_)) => crossing_of(a, b)
    some(:touch(point)) | some(:overlap(point, _)) => points.position_of(point)
    none => points.position_of(a.start)
  }
}

pub spec fn meet(a: Span, b: Span) -> Bool {
  opaque
  contact(a, b) is not none
}

pub proof fn both_reach_contact_start(a: Span, b: Span) {
  require meet(a, b)

  spec start = contact_start(a, b)

  claim a.reaches(start) and b.reaches(start)

  prove contact(a, b) is some(shared) and shared.holds(contact_start(a, b).value())
  contact_is_what_is_shared(a, b, contact_start(a, b).value())
  reaches_is_holds(a, contact_start(a, b))
}

// Whether two spans that reach a position shared nothing before it.
pub spec fn look_newly_met(a: Span, b: Span, at: Position) -> Bool {
  a.start_rank() == at.rank() or b.start_rank() == at.rank() or a.steepness() != b.steepness()
}

pub proof fn contact_start_seen_at(a: Span, b: Span, at: Position) {
  require a.reaches(at), b.reaches(at)

  claim meet(a, b)
  claim (contact_start(a, b).rank() == at.rank()) == look_newly_met(a, b, at)
  claim contact(a, b) is some(:overlap(_, _)) or contact_start(a, b).rank() == at.rank()

  reaches_is_holds(a, at)
  contact_seen_at(a, b, at)
  reaches_its_ends(a, at)
  reaches_its_ends(b, at)
  if a.has_length() and b.has_length() { steeper_is_a_left_turn(a, b) }
  if contact(a, b) is some(:overlap(first, _)) {
    prove first == max(a.start, b.start) and a.has_length() and b.has_length()
  } else {
    contact_is_what_is_shared(a, b, at.value())
    if contact(a, b) is some(:crossing(point)) {
      same_as_exact(at.value(), crossing_of(a, b).value(), point)
    }

    points.ranks_are_in_order(at, contact_start(a, b))
  }
}

pub proof fn contact_starts_here(a: Span, b: Span, at: Position) {
  claim (meet(a, b) and contact_start(a, b).rank() == at.rank())
    == (a.reaches(at) and b.reaches(at) and look_newly_met(a, b, at))

  if meet(a, b) and contact_start(a, b).rank() == at.rank() {
    both_reach_contact_start(a, b)
    same_rank_is_reached(a, at, contact_start(a, b))
  }

  if a.reaches(at) and b.reaches(at) { contact_start_seen_at(a, b, at) }
}

// Whether two spans share exactly one point, and it's an end of both.
pub spec fn make_joint(a: Span, b: Span) -> Bool {
  opaque
  contact(a, b) is some(:touch(point))
    and (point == a.start or point == a.end)
    and (point == b.start or point == b.end)
}

// Whether two spans that first meet at a position make a joint.
pub spec fn look_joined(a: Span, b: Span, at: Position) -> Bool {
  a.has_end_at(at)
    and b.has_end_at(at)
    and (a.end_rank() == at.rank() or b.end_rank() == at.rank() or a.steepness() != b.steepness())
}

pub proof fn joint_seen_at(a: Span, b: Span, at: Position) {
  require a.reaches(at), b.reaches(at), look_newly_met(a, b, at)

  claim make_joint(a, b) == look_joined(a, b, at)

  reaches_is_holds(a, at)
  contact_seen_at(a, b, at)
  reaches_its_ends(a, at)
  reaches_its_ends(b, at)
  if a.has_length() and b.has_length() { steeper_is_a_left_turn(a, b) }
  contact_is_what_is_shared(a, b, at.value())
  if contact(a, b) is some(:touch(point)) { prove at.is_at(point) }
}

// A line, as two whole numbers. Spans of some length have the same one only if they're collinear.
pub spec data Line { steepness: Int, intercept: Int }

pub spec fn Span.line(self) -> Line { Line { steepness: @steepness(), intercept: @intercept() } }

spec fn Span.intercept(self) -> Int {
  opaque
  dx = @end.x - @start.x
  if dx == 0 { @start.x } else { @raised_intercept() * (1 << 62) / dx }
}

// Where the span's line is at x = 0, raised so that it's never negative, times `dx`.
spec fn Span.raised_intercept(self) -> Int {
  (dx, dy) = (@end.x - @start.x, @end.y - @start.y)
  @start.y * dx - @start.x * dy + dx * (1 << 62)
}

// A point and a direction make a line.
pub proof fn one_line_through(a: Span, b: Span, at: Position) {
  require a.has_length(), b.has_length(), a.clearance(at) == 0

  claim (a.line() == b.line()) == (a.steepness() == b.steepness() and b.clearance(at) == 0)

  steeper_is_a_left_turn(a, b)
  unfold a.clearance(at)
  if a.turn_to(b) == 0 and a.dx() > 0 {
    spec (m, n) = (a.raised_intercept(), b.raised_intercept())
    fraction.rounding_keeps_order(m, a.dx(), n, b.dx(), 1 << 62)
    fraction.rounding_keeps_order(n, b.dx(), m, a.dx(), 1 << 62)
    prove a.dx() * b.clearance(at) - b.dx() * a.clearance(at)
      == (m * b.dx() - n * a.dx()) * at.scale - a.turn_to(b) * at.value().x
    prove (m * b.dx() == n * a.dx()) == (b.clearance(at) == 0)
  } else if a.turn_to(b) == 0 {
    prove a.dx() == 0 and b.dx() == 0 and a.dy() > 0 and b.dy() > 0
    prove at.value().x == a.start.x * at.scale
    prove (b.clearance(at) == 0) == (at.value().x == b.start.x * at.scale)
  }
}

// So do two points.
pub proof fn one_line_through_ends(a: Span, b: Span) {
  require a.has_length(), b.has_length()

  claim (a.line() == b.line())
    == (b.clearance(points.position_of(a.start)) == 0
      and b.clearance(points.position_of(a.end)) == 0)

  clearance_of_ends(a, b)
  steeper_is_a_left_turn(a, b)
  one_line_through(a, b, points.position_of(a.start))
}

pub spec fn overlap(a: Span, b: Span) -> Bool {
  opaque
  contact(a, b) is some(:overlap(_, _))
}

pub proof fn overlap_is_on_one_line(a: Span, b: Span) {
  spec (from, to) = (max(a.start_rank(), b.start_rank()), min(a.end_rank(), b.end_rank()))

  claim overlap(a, b) == (a.line() == b.line() and from < to)
  claim if contact(a, b) is some(:overlap(first, last)) {
    overlap(a, b) and first.rank() == from and last.rank() == to
  }

  unfold overlap(a, b)
  points.point_ranks_are_in_order(a.start, b.start)
  points.point_ranks_are_in_order(a.end, b.end)
  if a.has_length() and b.has_length() {
    clearance_of_ends(a, b)
    clearance_of_ends(b, a)
    one_line_through_ends(a, b)
    one_line_through_ends(b, a)
  }
}
