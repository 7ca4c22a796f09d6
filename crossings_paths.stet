// The calls for whole paths, whose own bends aren't meetings.

part of crossings

// A closed path returns from its last point to its first. A point that's repeated straight after
// itself counts once, also across that return, so a path whose points are all the same is a dot.
pub type Path<Label> {
  pub readonly label: Label,
  pub readonly points: List<Point>,
  pub readonly is_closed: Bool,
} where points.size > 0

// A path was given no points.
pub data EmptyPath {}

pub EmptyPath is Shown {
  fn text(self) -> LogLine { "a path needs at least one point" }
}

// Makes an open path from `(x, y)` pairs, which may come from outside the program.
pub fn Path.open(take label: Label, pairs: [(Int, Int)]) -> Path<Label>
    fails EmptyPath | OutOfRange {
  claim succeeds == are_acceptable(pairs)
  claim if fails EmptyPath(_) { pairs.size == 0 }
  claim if fails OutOfRange(_) { pairs.size > 0 }
  claim if succeeds { result.lists(pairs) and not result.is_closed }
  claim if succeeds { identical(result.label, old label) }

  Path { label, points: checked_points(pairs), is_closed: false }
}

// Like `open`, for a path that returns to its first point.
pub fn Path.closed(take label: Label, pairs: [(Int, Int)]) -> Path<Label>
    fails EmptyPath | OutOfRange {
  claim succeeds == are_acceptable(pairs)
  claim if fails EmptyPath(_) { pairs.size == 0 }
  claim if fails OutOfRange(_) { pairs.size > 0 }
  claim if succeeds { result.lists(pairs) and result.is_closed }
  claim if succeeds { identical(result.label, old label) }

  Path { label, points: checked_points(pairs), is_closed: true }
}

spec fn are_acceptable(pairs: [(Int, Int)]) -> Bool {
  pairs.size > 0 and every (x, y) in pairs { x.abs() <= 1_000_000_000 and y.abs() <= 1_000_000_000 }
}

spec fn Path.lists(self, pairs: [(Int, Int)]) -> Bool {
  @points.size == pairs.size and every i, point in @points { (point.x, point.y) == pairs[i] }
}

fn checked_points(pairs: [(Int, Int)]) -> List<Point> {
  // For a user's build: this keeps a guard on `Path`'s `where` out of the generic code.
  claim if succeeds { result.size > 0 }

  if pairs.is_empty() { fail EmptyPath {} }
  pairs.map(pair => checked_point(pair))
}

// One time that a path goes through a point. `index` is where the path is in the input, which its
// label is borrowed from. `position` is where the point is in the path's list, or the position just
// before it if it isn't listed there.
pub data Pass<Label> { index: Size, label: read Label, position: Size, ends_here: Bool }

// A point where some two passes cross or touch. `passes` has every pass through it, by index and
// then by position.
pub data PathMeeting<Label> { point: ExactPoint, kind: Kind, passes: List<Pass<Label>> }

spec fn PathMeeting.is_of(self, paths: [Path<Label>]) -> Bool {
  @passes.size >= 2
    and @passes.sorted((a, b) => (a.index, a.position) < (b.index, b.position))
    and every it in @passes {
      it.index < paths.size and identical(it.label, paths[it.index].label)
    }
}

// A part that's run along more than once, for as long as the same runs stay together. `points` has
// its ends and its bends, in whichever order comes first. A ring never stops, and doesn't repeat
// its start. `paths` names a path once for each run, in the order of the input.
pub data PathStretch<Label> { points: List<Point>, is_ring: Bool, paths: List<Member<Label>> }

spec fn PathStretch.is_of(self, paths: [Path<Label>]) -> Bool {
  @paths.size >= 2 and every it in @paths {
    it.index < paths.size and identical(it.label, paths[it.index].label)
  }
}

pub data PathReport<Label> {
  meetings: List<PathMeeting<Label>>,   // Ordered by x, and then by y.
  stretches: List<PathStretch<Label>>,  // Ordered by their points.
}

// Finds every point where the paths meet, and every stretch that they share.
pub fn find_paths<Label>(paths: [Path<Label>]) -> PathReport<Label> {
  claim never panics
  claim terminates

  // A meeting has two or more passes, in order and with their own paths' labels.
  claim every meeting in result.meetings { meeting.is_of(paths) }

  // The meetings are in order, so no point comes twice.
  claim every j, later in result.meetings {
    every i in 0..j { points.is_before(result.meetings[i].point, later.point) }
  }

  // A stretch has two or more runs, with their own paths' labels, and the stretches are in order.
  claim every stretch in result.stretches { stretch.is_of(paths) }
  claim result.stretches.sorted((a, b) => a.points < b.points)

  var all_legs = Legs.new()
  for index, path in paths {
    invariant every leg in all_legs.all { leg.path < index }

    all_legs.add_path(index, path.points, path.is_closed)
  }

  found = path_survey.findings_of(all_legs)
  prove every j, later in found.junctions {
    every i in 0..j {
      points.is_before(found.junctions[i].place.exact(), later.place.exact())
    }
  } by {
    points.exact_keeps_order(found.junctions[i].place, later.place)
  }

  PathReport {
    meetings: found.junctions.map(junction => path_meeting_of(junction, paths)),
    stretches: found.chains.map(chain => path_stretch_of(chain, paths)),
  }
}

fn path_label<Label>(index: Size, paths: [Path<Label>]) -> read Label {
  proved require index < paths.size

  paths[guarded_index(index, paths.size)].label
}

fn path_meeting_of<Label>(junction: Junction, paths: [Path<Label>]) -> PathMeeting<Label> {
  from paths

  proved require every it in junction.visits { it.path < paths.size }

  named = junction.visits.map(it => Pass {
    index: it.path,
    label: path_label(it.path, paths),
    position: it.position,
    ends_here: it.ends_here,
  })

  PathMeeting { point: junction.place.exact(), kind: junction.kind, passes: named }
}

fn path_stretch_of<Label>(chain: Chain, paths: [Path<Label>]) -> PathStretch<Label> {
  from paths

  proved require every index in chain.paths { index < paths.size }

  members = chain.paths.map(index => Member { index, label: path_label(index, paths) })
  PathStretch { points: chain.points, is_ring: chain.is_ring, paths: members }
}
