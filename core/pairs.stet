// Lists the pairs of segments that meet.

must not panic

import ./geometry { Span, Strand }
import ./points
import ./restated
import ./sweep { Stop, Sweep, is_strand, strand_at }

type IndexPair = (Size, Size)

// Returns the indexes of each pair that meets, with the smaller one first, in order.
pub fn meeting_pairs(spans: [Span], with_joints: Bool) -> List<IndexPair> {
  claim every (a, b) in result {
    a < b < spans.size and is_wanted(spans[a], spans[b], with_joints)
  }

  claim every b in 0..spans.size {
    every a in 0..b {
      if is_wanted(spans[a], spans[b], with_joints) { result.has((a, b)) }
    }
  }

  claim every j in 0..result.size {
    every i in 0..j { result[i] < result[j] }
  }

  var found = List<IndexPair>(), line = Sweep.new(spans)
  loop {
    // Each wanted pair that has met so far is listed once.
    invariant adds_pairs(
      found,
      [],
      spans,
      (a, b) => have_met(a, b, line.passed()) and is_wanted(a.span, b.span, with_joints),
    )
    decreases points.final_rank() - line.passed()

    spec passed = line.passed()
    stop = line.next_stop() else break
    proof meets_once(stop, spans, passed)
    if with_joints {
      add_new_pairs(edit found, stop, proof_only(spans))
    } else {
      add_new_pairs_without_joints(edit found, stop, proof_only(spans))
    }
  }

  spec unsorted = found
  found.sort()
  proof sorted_pairs_are_right(found, unsorted, spans, with_joints)
  found
}

pub spec fn is_wanted(a: Span, b: Span, with_joints: Bool) -> Bool {
  geometry.meet(a, b) and (with_joints or not geometry.make_joint(a, b))
}

// Adds each pair whose first shared point is this stop, so no pair comes up twice. Two strands that
// arrive from one direction overlap, and met where the later one started.
fn add_new_pairs(edit found: List<IndexPair>, stop: Stop, spans: ProofOnly<List<Span>>) {
  proved require stop.is_right(spans)
  claim adds_pairs(found, old found, spans, (a, b) => are_new(a, b, stop))

  add_less_steep_pairs(edit found, stop.arriving, stop.arriving, spans)
  add_pairs_between(edit found, stop.starting, stop.arriving, spans)
  add_all_pairs(edit found, stop.starting, spans)
}

// Like `add_new_pairs`, but leaves out the joints. It never visits them, since n strands that end
// at one point can make about n² joints and nothing to list.
fn add_new_pairs_without_joints(
  edit found: List<IndexPair>,
  stop: Stop,
  spans: ProofOnly<List<Span>>,
) {
  proved require stop.is_right(spans)
  claim adds_pairs(
    found,
    old found,
    spans,
    (a, b) => are_new(a, b, stop) and not geometry.make_joint(a.span, b.span),
  )

  // A strand that goes on through the stop has no end there, so it makes no joint there.
  prove are_steepest_first(stop.arriving, spans) and are_strands(stop.starting, spans)
  going_on = stop.arriving.filter(it => not stop.position.is_at(it.span.end))
  prove every it: Strand { going_on.count_of(it) == Int(goes_on(it, stop)) }
  if not going_on.is_empty() {
    ending = stop.arriving.filter(it => stop.position.is_at(it.span.end))
    prove every it: Strand {
      ending.count_of(it) + going_on.count_of(it) == stop.arriving.count_of(it)
    }

    add_less_steep_pairs(edit found, going_on, stop.arriving, spans)
    add_less_steep_pairs(edit found, ending, going_on, spans)
    add_pairs_between(edit found, stop.starting, going_on, spans)
  }

  // Two strands with an end here make a joint, unless they set out together and so overlap.
  if stop.starting.size > 1 {
    setting_out = stop.leaving.filter(it => stop.position.is_at(it.span.start))
    prove every it: Strand { setting_out.count_of(it) == Int(sets_out(it, stop)) }
    add_bundled_pairs(edit found, setting_out, spans)
  }

  proof only_joints_are_skipped(stop, spans)
}

// Takes two lists in order from the steepest to the least steep. Pairs each of `these` with each of
// `those` that's less steep.
fn add_less_steep_pairs(
  edit found: List<IndexPair>,
  these: [Strand],
  those: [Strand],
  spans: ProofOnly<List<Span>>,
) {
  proved require are_steepest_first(these, spans), are_steepest_first(those, spans)
  claim adds_pairs(found, old found, spans, (x, y) => steeper_in_first(x, y, these, those))

  var first: Size = 0
  for at, a in these {
    invariant adds_pairs(
      found,
      old found,
      spans,
      (x, y) => steeper_in_first(x, y, these[..at], those),
    )

    invariant first <= those.size and every i in 0..first {
      every j in at..these.size { those[i].span.steepness() >= these[j].span.steepness() }
    }

    first = first_less_steep(a, those, first)
    proof if first == those.size { rest_adds_nothing(these, at, those) }
    if first == those.size { return }

    proof counts_one_more(these, at)
    proof less_steep_come_last(a, those, first)
    add_pairs(edit found, a, those[first..], spans)
  }
}

// Pairs each of `these` with each of `those`.
fn add_pairs_between(
  edit found: List<IndexPair>,
  these: [Strand],
  those: [Strand],
  spans: ProofOnly<List<Span>>,
) {
  proved require are_strands(these, spans), are_strands(those, spans)
  proved require every it in these { those.count_of(it) == 0 }
  claim adds_pairs(found, old found, spans, (x, y) => one_in_each(x, y, these, those))

  for a in these { add_pairs(edit found, a, those, spans) }
}

// Pairs every two of the strands.
fn add_all_pairs(edit found: List<IndexPair>, strands: [Strand], spans: ProofOnly<List<Span>>) {
  proved require are_strands(strands, spans)
  claim adds_pairs(found, old found, spans, (x, y) => both_in(x, y, strands))

  for at, a in strands { add_pairs(edit found, a, strands[..at], spans) }
}

// Takes strands in order from the least steep to the steepest, and pairs those of one direction.
fn add_bundled_pairs(edit found: List<IndexPair>, strands: [Strand], spans: ProofOnly<List<Span>>) {
  proved require strands.sorted((a, b) => a.span.steepness() < b.span.steepness())
  proved require are_strands(strands, spans), every it in strands { it.span.has_length() }
  claim adds_pairs(found, old found, spans, (x, y) => are_bundled(x, y, strands, strands.size))

  for at, a in strands {
    invariant adds_pairs(found, old found, spans, (x, y) => are_bundled(x, y, strands, at))

    last = sweep.bundle_end(strands, at)
    proof rest_of_bundle(strands, at, last)
    add_pairs(edit found, a, strands[at + 1..last], spans)
  }
}

// Returns where the first strand from `from` on is that's less steep than `a`, or the list's size.
fn first_less_steep(a: Strand, strands: [Strand], from: Size) -> Size {
  proved require a.span.has_length(), every it in strands { it.span.has_length() }
  claim result <= strands.size
  claim every i in from..result { strands[i].span.steepness() >= a.span.steepness() }
  claim result == strands.size or strands[result].span.steepness() < a.span.steepness()

  for at in from..strands.size {
    proof geometry.steeper_is_a_left_turn(a.span, strands[at].span)
    if a.span.turn_to(strands[at].span) < 0 { return at }
  }

  strands.size
}

fn add_pairs(
  edit found: List<IndexPair>,
  a: Strand,
  others: [Strand],
  spans: ProofOnly<List<Span>>,
) {
  proved require is_strand(spans, a), every b in others { is_strand(spans, b) and b != a }
  claim every pair: IndexPair {
    found.count_of(pair) == (old found).count_of(pair) + times_paired(pair, spans, a, others)
  }

  for b in others { found.push((min(a.index, b.index), max(a.index, b.index))) }
}

// Whether the list has gained each pair that `is_added` once, and no other.
spec fn adds_pairs(
  found: [IndexPair],
  before: [IndexPair],
  spans: [Span],
  is_added: fn(Strand, Strand) -> Bool,
) -> Bool {
  every pair: IndexPair {
    found.count_of(pair)
      == before.count_of(pair) + Int(
        pair.0 < pair.1 < spans.size
          and is_added(strand_at(spans, pair.0), strand_at(spans, pair.1))
      )
  }
}

spec fn times_paired(pair: IndexPair, spans: [Span], a: Strand, others: [Strand]) -> Int {
  if not pair.0 < pair.1 < spans.size { return 0 }
  (x, y) = (strand_at(spans, pair.0), strand_at(spans, pair.1))
  if x == a { others.count_of(y) } else if y == a { others.count_of(x) } else { 0 }
}

spec fn have_met(a: Strand, b: Strand, passed: Int) -> Bool {
  restated.contact_starts_between(a.span, b.span, -1, passed + 1)
}

// Whether the two first meet at the stop.
spec fn are_new(a: Strand, b: Strand, stop: Stop) -> Bool {
  stop.arriving.count_of(a) + stop.starting.count_of(a) > 0
    and stop.arriving.count_of(b) + stop.starting.count_of(b) > 0
    and geometry.look_newly_met(a.span, b.span, stop.position)
}

spec fn goes_on(a: Strand, stop: Stop) -> Bool {
  stop.arriving.count_of(a) > 0 and not stop.position.is_at(a.span.end)
}

spec fn sets_out(a: Strand, stop: Stop) -> Bool {
  stop.leaving.count_of(a) > 0 and stop.position.is_at(a.span.start)
}

// Whether each is one of the spans' strands, and is there once.
spec fn are_strands(strands: [Strand], spans: [Span]) -> Bool {
  every it in strands { is_strand(spans, it) and strands.count_of(it) == 1 }
}

spec fn are_steepest_first(strands: [Strand], spans: [Span]) -> Bool {
  are_strands(strands, spans)
    and (every it in strands { it.span.has_length() })
    and strands.sorted((a, b) => a.span.steepness() > b.span.steepness())
}

// Whether the steeper of the two is one of `these`, and the less steep is one of `those`.
spec fn steeper_in_first(a: Strand, b: Strand, these: [Strand], those: [Strand]) -> Bool {
  (a.span.steepness() > b.span.steepness() and these.count_of(a) > 0 and those.count_of(b) > 0)
    or (b.span.steepness() > a.span.steepness() and these.count_of(b) > 0 and those.count_of(a) > 0)
}

spec fn one_in_each(a: Strand, b: Strand, these: [Strand], those: [Strand]) -> Bool {
  (these.count_of(a) > 0 and those.count_of(b) > 0)
    or (these.count_of(b) > 0 and those.count_of(a) > 0)
}

spec fn both_in(a: Strand, b: Strand, strands: [Strand]) -> Bool {
  strands.count_of(a) > 0 and strands.count_of(b) > 0
}

// Whether both are in the list and have one direction, and either is among those that are done.
spec fn are_bundled(a: Strand, b: Strand, strands: [Strand], done: Int) -> Bool {
  require 0 <= done <= strands.size

  both_in(a, b, strands)
    and strands[..done].count_of(a) + strands[..done].count_of(b) > 0
    and a.span.steepness() == b.span.steepness()
}

proof fn counts_one_more(strands: [Strand], at: Int) {
  require 0 <= at < strands.size

  claim every it: Strand {
    strands[..at + 1].count_of(it) == strands[..at].count_of(it) + Int(it == strands[at])
      and strands[..at + 1].count_of(it) <= strands.count_of(it)
  }
}

proof fn less_steep_come_last(a: Strand, strands: [Strand], first: Int) {
  require 0 <= first <= strands.size
  require every i, it in strands { (it.span.steepness() < a.span.steepness()) == (i >= first) }

  claim every it: Strand {
    strands[first..].count_of(it)
      == if it.span.steepness() < a.span.steepness() { strands.count_of(it) } else { 0 }
  }
}

proof fn rest_adds_nothing(these: [Strand], at: Int, those: [Strand]) {
  require 0 <= at <= these.size
  require every j in at..these.size {
    every it in those { it.span.steepness() >= these[j].span.steepness() }
  }

  claim every x: Strand {
    every y: Strand {
      steeper_in_first(x, y, these, those) == steeper_in_first(x, y, these[..at], those)
    }
  }
}

proof fn rest_of_bundle(strands: [Strand], at: Int, last: Int) {
  require 0 <= at < last <= strands.size,
    strands.sorted((a, b) => a.span.steepness() < b.span.steepness())
  require strands[last - 1].span.steepness() == strands[at].span.steepness()
  require last == strands.size or strands[last].span.steepness() != strands[at].span.steepness()

  claim every it: Strand {
    strands[at + 1..last].count_of(it)
      == if it.span.steepness() == strands[at].span.steepness() {
        strands.count_of(it) - strands[..at + 1].count_of(it)
      } else {
        0
      }
  }
}

// Two strands that meet for the first time since the last stop do so at this one.
proof fn meets_once(stop: Stop, spans: [Span], passed: Int) {
  require stop.is_right(spans), passed < stop.rank(), sweep.is_quiet(spans, passed, stop.rank())

  claim every a: Strand {
    every b: Strand {
      if is_strand(spans, a) and is_strand(spans, b) {
        are_new(a, b, stop) == (have_met(a, b, stop.rank()) and not have_met(a, b, passed))
      }
    }
  } by {
    geometry.reaches_its_ends(a.span, stop.position)
    geometry.reaches_its_ends(b.span, stop.position)
    geometry.contact_starts_here(a.span, b.span, stop.position)
  }
}

// What the steps for a stop find is just what first meets there and isn't a joint.
proof fn only_joints_are_skipped(stop: Stop, spans: [Span]) {
  require stop.is_right(spans)

  claim every a: Strand {
    every b: Strand {
      if a != b {
        Int(are_new(a, b, stop) and not geometry.make_joint(a.span, b.span))
          == Int(are_new(a, b, stop) and (goes_on(a, stop) or goes_on(b, stop))) + Int(
            stop.starting.size > 1
              and sets_out(a, stop)
              and sets_out(b, stop)
              and a.span.steepness() == b.span.steepness()
          )
      }
    }
  } by {
    geometry.reaches_its_ends(a.span, stop.position)
    geometry.reaches_its_ends(b.span, stop.position)
    if are_new(a, b, stop) { geometry.joint_seen_at(a.span, b.span, stop.position) }
  }
}

proof fn sorted_pairs_are_right(
  found: [IndexPair],
  unsorted: [IndexPair],
  spans: [Span],
  with_joints: Bool,
) {
  require adds_pairs(unsorted, [], spans, (a, b) => is_wanted(a.span, b.span, with_joints))
  require is_permutation(found, unsorted),
    found.sorted((a, b) => a < b),
    spans.size <= sweep.max_spans

  claim every (a, b) in found {
    a < b < spans.size and is_wanted(spans[a], spans[b], with_joints)
  }

  claim every b in 0..spans.size {
    every a in 0..b {
      if is_wanted(spans[a], spans[b], with_joints) { found.has((a, b)) }
    }
  }

  claim every j in 0..found.size {
    every i in 0..j { found[i] < found[j] }
  }

  prove every pair in found { found.count_of(pair) == 1 }
}
