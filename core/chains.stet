// Joins the straight pieces that legs share into stretches that follow bends.
//
// A leg only ends where its path bends, turns back or ends. So one piece never carries straight on
// from another, and a stretch's points are just the ends of its pieces.

must not panic

import ./legs { Leg }
import ./points { Point }
import ./stretches { Shared }

// A whole stretch. `paths` has a path's index for each run, in order.
pub data Chain { points: List<Point>, is_ring: Bool, paths: List<Size> }

pub spec fn Chain.is_of(self, all_legs: [Leg]) -> Bool {
  @paths.size >= 2 and every path in @paths {
    any leg in all_legs { leg.path == path }
  }
}

pub spec fn are_pieces_of(pieces: [Shared], all_legs: [Leg]) -> Bool {
  every piece in pieces {
    piece.indexes.size >= 2 and every index in piece.indexes { index < all_legs.size }
  }
}

// One of the two ends of a piece.
data Tip { piece: Size, is_end: Bool }

Tip is Ordered

fn Tip.opposite(self) -> Tip { Tip { piece: @piece, is_end: not @is_end } }

fn Tip.point(self, pieces: [Shared]) -> Point {
  proved require @piece < pieces.size

  if @is_end { pieces[@piece].end } else { pieces[@piece].start }
}

// Takes the pieces in order of their starts and then their ends. Returns the chains in order of
// their points.
internal fn chains_of(pieces: [Shared], all_legs: [Leg]) -> List<Chain> {
  proved require legs.are_linked(all_legs), are_pieces_of(pieces, all_legs)
  claim every chain in result { chain.is_of(all_legs) }
  claim result.sorted((a, b) => a.points < b.points)

  continuations = continuations_of(pieces, all_legs)
  var chains = List<Chain>(), is_used = List.filled(pieces.size, false)
  for piece in 0..pieces.size {
    for is_end in [false, true] {
      tip = Tip { piece, is_end }
      if not is_used[piece] and not continuations.has(tip) {
        chains.push(follow(tip, pieces, all_legs, continuations, edit is_used))
      }
    }
  }

  // The rest are in rings. A ring's first piece runs from its first point to the first of that
  // point's neighbors, so following it gives the list that comes first.
  for piece in 0..pieces.size {
    if not is_used[piece] {
      chains.push(
        follow(Tip { piece, is_end: false }, pieces, all_legs, continuations, edit is_used)
      )
    }
  }

  chains.sort_with((a, b) => a.points < b.points)
  chains
}

// Returns the chain that begins at a tip, and marks its pieces as used.
fn follow(
  first: Tip,
  pieces: [Shared],
  all_legs: [Leg],
  continuations: Map<Tip, Tip>,
  edit is_used: List<Bool>,
) -> Chain {
  proved require are_pieces_of(pieces, all_legs), first.piece < pieces.size
  proved require is_used.size == pieces.size,
    every _, tip in continuations { tip.piece < pieces.size }
  claim result.is_of(all_legs) and is_used.size == pieces.size

  paths = pieces[first.piece].indexes.map(index => all_legs[index].path)
  var course = List<Point>(), tip = first
  while not is_used[tip.piece] {
    decreases is_used.count(it => not it)

    is_used[tip.piece] = true
    course.push(tip.point(pieces))
    tip = continuations.get(tip.opposite()) else {
      course.push(tip.opposite().point(pieces))
      return Chain { points: min(course, course.reversed()), is_ring: false, paths }
    }
  }

  Chain { points: course, is_ring: true, paths }
}

// Returns the tip that a stretch carries on to from each tip, unless it stops there. It carries on
// if all the runs of each piece go to the other.
fn continuations_of(pieces: [Shared], all_legs: [Leg]) -> Map<Tip, Tip> {
  proved require legs.are_linked(all_legs), are_pieces_of(pieces, all_legs)
  claim every _, tip in result { tip.piece < pieces.size }

  var continuations = Map<Tip, Tip>()
  for (a, b), runs in count_turns(pieces, all_legs) {
    if runs == pieces[a.piece].indexes.size and runs == pieces[b.piece].indexes.size {
      continuations[a] = b
      continuations[b] = a
    }
  }

  continuations
}

// Counts the runs that bend from one piece to another, either way, for each two tips.
fn count_turns(pieces: [Shared], all_legs: [Leg]) -> Map<(Tip, Tip), Int> {
  proved require legs.are_linked(all_legs), are_pieces_of(pieces, all_legs)
  claim every key, _ in result { key.0.piece < pieces.size and key.1.piece < pieces.size }

  // The tips that are at each leg's start and at its end.
  var at_start = List<Tip?>.filled(all_legs.size, none), at_end = copy at_start
  for piece, shared in pieces {
    invariant are_tips_of(at_start, pieces), are_tips_of(at_end, pieces)

    for index in shared.indexes {
      leg = all_legs[index]
      tip = Tip { piece, is_end: not leg.is_forward() }
      if tip.point(pieces) == leg.start.point { at_start[index] = tip }
      if tip.opposite().point(pieces) == leg.end.point { at_end[index] = tip.opposite() }
    }
  }

  var turns = Map<(Tip, Tip), Int>()
  for index, leg in all_legs {
    next = leg.next else continue
    from = at_end[index] else continue
    to = at_start[next] else continue

    // A run that turns straight back stays in its piece.
    if from != to { turns.increment((min(from, to), max(from, to))) }
  }

  turns
}

spec fn are_tips_of(tips: [Tip?], pieces: [Shared]) -> Bool {
  every it in tips {
    if it is some(tip) { tip.piece < pieces.size }
  }
}
