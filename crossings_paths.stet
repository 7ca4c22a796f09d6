// The calls for whole paths, whose own bends aren't meetings.

part of crossings

// A closed path returns from its last point to its first. A point that's repeated straight after
// itself counts once, also across that return, so a path whose points are all the same is a dot.
pub type Path<Label> {
  pub readonly label: Label,
  pub readonly points: List<Point>,
  pub readonly is_closed: Bool,
}
  where points.size > 0

// A path was given no points.
pub data EmptyPath {}

pub EmptyPath is Shown {
  fn text(self) -> LogLine { "a path needs at least one point" }
}

// Makes an open path from `(x, y)` pairs, which may come from outside the program.
pub fn Path.open(take label: Label, pairs: [(Int, Int)]) -> Path<Label>
    fails EmptyPath | OutOfRange {
  Path { label, points: checked_points(pairs), is_closed: false }
}

// Like `open`, for a path that returns to its first point.
pub fn Path.closed(take label: Label, pairs: [(Int, Int)]) -> Path<Label>
    fails EmptyPath | OutOfRange {
  Path { label, points: checked_points(pairs), is_closed: true }
}

fn checked_points(pairs: [(Int, Int)]) -> List<Point> {
  if pairs.is_empty() { fail EmptyPath {} }
  pairs.map(pair => checked_point(pair))
}
