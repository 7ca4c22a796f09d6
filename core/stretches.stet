// Gathers the stretches that segments share, as the sweep passes their ends.

must not panic

part stretches_proofs

import ./geometry { Line, Span, Strand }
import ./points { Point, position_of }
import ./restated
import ./sweep { Stop }

// The segments at `indexes` all run from `start` to `end`, and no other runs along any part of it.
pub data Shared { start: Point, end: Point, indexes: List<Size>, line: ProofOnly<Line> }

pub spec fn Shared.is_right(self, spans: [Span]) -> Bool {
  opaque
  @start < @end
    and @indexes.size >= 2
    and @indexes.strictly_sorted((a, b) => a < b)
    and (every index in @indexes { index < spans.size })
    and every index, span in spans {
      @indexes.has(index) == (span.reaches(position_of(@start)) and span.reaches(position_of(@end)))
        and @indexes.has(index) == geometry.overlap(span, Span { start: @start, end: @end })
    }
}

// Whether one stretch is listed before another, and neither repeats nor merely continues it.
pub spec fn Shared.leads(self, later: Shared) -> Bool {
  (@start, @end) < (later.start, later.end) and are_apart(self, later)
}

pub spec fn are_apart(a: Shared, b: Shared) -> Bool {
  (every index in a.indexes { not b.indexes.has(index) })
    or a.end < b.start
    or b.end < a.start
    or ((a.end == b.start or b.end == a.start)
      and any index in a.indexes + b.indexes { a.indexes.has(index) != b.indexes.has(index) })
}

// Whether two segments are in a stretch that has this point and goes on past it.
pub spec fn is_covered(found: [Shared], i: Int, j: Int, point: Point) -> Bool {
  any it in found {
    it.indexes.has(i) and it.indexes.has(j) and it.start <= point < it.end
  }
}

// Whether these are all of the spans' stretches, in order.
pub spec fn are_right(found: [Shared], spans: [Span]) -> Bool {
  opaque
  (every it in found { it.is_right(spans) })
    and (every j, later in found {
      every i in 0..j { found[i].leads(later) }
    })
    and every i, a in spans {
      every j, b in spans {
        every point: Point {
          if i != j
              and geometry.contact(a, b) is some(:overlap(first, last))
              and first <= point < last {
            is_covered(found, i, j, point)
          }
        }
      }
    }
}

pub type Collector {
  found: List<Shared> = [],

  // For each segment that has been in a stretch, where the last such stretch is in `found`.
  latest: List<Size?>,

  pub readonly spans: ProofOnly<List<Span>>,
}
  claim @latest.size == @spans.size

// Whether the collector has seen all the stops before this rank.
pub spec fn Collector.has_reached(self, rank: Int) -> Bool {
  @is_up_to(Progress { rank, steepness: 0 })
}

pub fn Collector.new(spans: [Span]) -> Collector {
  claim result.spans == spans and result.has_reached(0)

  Collector { latest: List.filled(spans.size, none), spans: proof_only(spans) }
}

internal fn Collector.visit(edit self, stop: Stop) {
  proved require @has_reached(stop.rank()), stop.has_leaving(@spans)
  claim @has_reached(stop.rank() + 1) and @spans == old @spans

  // A stretch only starts or ends where a segment does, which is never between the grid's points.
  here = stop.position.floor
  proof if not stop.position.is_at(here) { skip_between_points(self, stop.position) }
  if not stop.position.is_at(here) { return }

  spec spans = @spans
  var first: Size = 0
  while first < stop.leaving.size {
    invariant first <= stop.leaving.size and @spans == spans
    invariant first == 0 or stop.leaving[first - 1].span.steepness() < next_steepness(stop, first)
    invariant @is_up_to(Progress { rank: stop.rank(), steepness: next_steepness(stop, first) })
    decreases stop.leaving.size - first

    last = sweep.bundle_end(stop.leaving, first)
    spec steepness = stop.leaving[first].span.steepness()
    if last - first > 1 {
      proof bundle_is_one_line(stop, spans, here, first, last)
      @follow(here, stop.leaving[first..last])
      proof skip_lone_strands(self, stop, steepness + 1, next_steepness(stop, last))
    } else {
      proof skip_lone_strands(self, stop, steepness, next_steepness(stop, last))
    }

    first = last
  }

  proof advance(
    self,
    Progress { rank: stop.rank(), steepness: next_steepness(stop, first) },
    Progress { rank: stop.rank() + 1, steepness: 0 },
  )
}

// Takes the strands that leave a point in one direction, and starts a stretch if they're not the
// same ones as before. A stretch is first taken to last until one of its strands ends, and is cut
// short if another joins it before that.
fn Collector.follow(edit self, here: Point, bundle: [Strand]) {
  proved require @is_at_bundle(here, bundle)
  claim @is_up_to(past(here, bundle)) and @spans == old @spans

  spec line = bundle[0].span.line()
  if @unfinished_stretch(here, bundle) is some(at) {
    proof joining_adds_strands(self, here, bundle, at)
    if bundle.size == @found[at].indexes.size { return }

    spec uncut = self
    @found[at].end = here
    proof cut_short(uncut, self, here, bundle, at)
  }

  @start_stretch(here, bundle)
}

fn Collector.start_stretch(edit self, here: Point, bundle: [Strand]) {
  proved require @is_at_bundle(here, bundle)
  proved require every it in @found { not it.runs_past(here, bundle[0].span.line()) }
  claim @is_up_to(past(here, bundle)) and @spans == old @spans

  spec before = self
  var end = bundle[0].span.end
  for at, strand in bundle {
    invariant every index, latest in @latest {
      if any it in bundle[..at] { it.index == index } {
        latest == @found.size
      } else {
        latest == before.latest[index]
      }
    }

    end = min(end, strand.span.end)
    @latest[strand.index] = @found.size
  }

  indexes = bundle.map(strand => strand.index).sorted()
  shared = Shared { start: here, end, indexes, line: proof_only(bundle[0].span.line()) }
  proof new_stretch_is_sound(before, bundle, shared)
  spec added = shared
  @found.push(shared)
  proof add_stretch(before, self, bundle, added)
}

// Returns the stretch that would go on past this point. All of its strands are in the bundle.
fn Collector.unfinished_stretch(self, here: Point, bundle: [Strand]) -> Size? {
  proved require @is_at_bundle(here, bundle)
  claim if result is some(at) { at < @found.size }
  claim every at, it in @found { (result == at) == it.runs_past(here, bundle[0].span.line()) }

  proof latest_is_unfinished(self, here, bundle)
  earlier = try bundle.first_where(strand => strand.span.start != here)
  at = try @latest[earlier.index]
  if @found[at].end > here { at } else { none }
}

// Returns the stretches, ordered by their starts and then by their ends.
pub fn Collector.finish(take self) -> List<Shared> {
  claim if (old self).has_reached(points.final_rank()) { are_right(result, (old self).spans) }

  spec whole = self
  var found = take @found
  found.sort_by(shared => (shared.start, shared.end))
  proof if whole.has_reached(points.final_rank()) {
    sorted_stretches_are_right(whole, found)
    overlaps_are_covered(whole, found)
  }

  found
}
