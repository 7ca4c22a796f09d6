// The two lists of the pairs of segments that meet.

part of crossings

// Finds each pair of segments that meet, ordered by their first index and then by their second.
// A thousand segments through one point make half a million pairs, where `find` has one meeting.
pub fn find_pairs<Label>(segments: [Segment<Label>]) -> List<Pair<Label>> {
  claim never panics
  claim terminates

  // No pair is made up, and each has its own segments' labels and contact.
  claim every pair in result { pair.is_of(segments) }

  // No pair is missed.
  claim every j in 0..segments.size {
    every i in 0..j {
      if segments[i].contact(segments[j]) is not none {
        any pair in result { pair.indexes() == (i, j) }
      }
    }
  }

  // They're in order, so none comes twice.
  claim result.sorted((a, b) => a.indexes() < b.indexes())
    and result.all_distinct(pair => pair.indexes())

  list_pairs(segments, with_joints: true)
}

// Like `find_pairs`, but leaves out the joints. Two segments make a joint if they share exactly one
// point, and it's an end of both. The joints that are left out cost neither time nor memory.
pub fn find_pairs_without_joints<Label>(segments: [Segment<Label>]) -> List<Pair<Label>> {
  claim never panics
  claim terminates

  // No pair is made up, and each has its own segments' labels and contact.
  claim every pair in result { pair.is_of(segments) }

  // No joint is listed.
  claim every pair in result {
    not make_joint(segments[pair.first.index], segments[pair.second.index])
  }

  // No other pair is missed.
  claim every j in 0..segments.size {
    every i in 0..j {
      if segments[i].contact(segments[j]) is not none and not make_joint(segments[i], segments[j]) {
        any pair in result { pair.indexes() == (i, j) }
      }
    }
  }

  // They're in order, so none comes twice.
  claim result.sorted((a, b) => a.indexes() < b.indexes())
    and result.all_distinct(pair => pair.indexes())

  list_pairs(segments, with_joints: false)
}

// Two segments that meet. `first` is the one that's earlier in the input.
pub data Pair<Label> { first: Member<Label>, second: Member<Label>, contact: Contact }

spec fn Pair.indexes(self) -> (Int, Int) { (@first.index, @second.index) }

spec fn Pair.is_of(self, segments: [Segment<Label>]) -> Bool {
  @first.is_of(segments)
    and @second.is_of(segments)
    and @first.index < @second.index
    and segments[@first.index].contact(segments[@second.index]) == @contact
}

spec fn make_joint<Label>(a: Segment<Label>, b: Segment<Label>) -> Bool {
  a.contact(b) is some(:touch(point))
    and (point == a.start or point == a.end)
    and (point == b.start or point == b.end)
}

// A joint hides nothing: its two segments share one end and no other point, and any two that do so
// make a joint.
pub proof fn joint_is_one_shared_end<Label>(a: Segment<Label>, b: Segment<Label>) {
  claim make_joint(a, b) == (share_only(a, b, a.start) or share_only(a, b, a.end))

  spec (start, end) = (as_rational(a.start), as_rational(a.end))
  prove a.holds(start) and a.holds(end)

  if a.contact(b) is some(:overlap(first, last)) {
    prove geometry.includes(a.contact(b), as_rational(first))
      and geometry.includes(a.contact(b), as_rational(last))
  }
}

// Whether an end of `a` is also an end of `b`, and is all that they share.
spec fn share_only<Label>(a: Segment<Label>, b: Segment<Label>, end: Point) -> Bool {
  (end == b.start or end == b.end) and every p: Rational {
    if a.holds(p) and b.holds(p) { p.is_point(end) }
  }
}

fn list_pairs<Label>(segments: [Segment<Label>], with_joints: Bool) -> List<Pair<Label>> {
  claim every pair in result {
    pair.is_of(segments)
      and (with_joints or not make_joint(segments[pair.first.index], segments[pair.second.index]))
  }

  claim every j in 0..segments.size {
    every i in 0..j {
      if segments[i].contact(segments[j]) is not none
          and (with_joints or not make_joint(segments[i], segments[j])) {
        any pair in result { pair.indexes() == (i, j) }
      }
    }
  }

  claim every j in 0..result.size {
    every i in 0..j { result[i].indexes() < result[j].indexes() }
  }

  prove every a in segments {
    every b in segments {
      pairs.is_wanted(a.span(), b.span(), with_joints)
        == (a.contact(b) is not none and (with_joints or not make_joint(a, b)))
    }
  }

  spans = segments.map(segment => segment.span())
  found = pairs.meeting_pairs(spans, with_joints)
  found.map(((a, b)) => Pair {
    first: member_at(a, segments),
    second: member_at(b, segments),
    contact: guarded_contact(segments[a].span(), segments[b].span()),
  })
}

// For a user's build: this holds a guard that the generic code mustn't (see AGENTS.md).
fn guarded_contact(a: Span, b: Span) -> Contact {
  proved require restated.contact_starts_between(a, b, -1, points.final_rank())

  geometry.contact(a, b) else never
}
