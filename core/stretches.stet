// Gathers the stretches that segments share, as the sweep passes their ends.

import ./geometry { Strand }
import ./points { Point }
import ./sweep { Stop }

// The segments at `indexes` all run from `start` to `end`, and no other runs along any part of it.
pub data Shared { start: Point, end: Point, indexes: List<Size> }

pub type Collector {
  found: List<Shared> = [],

  // For each segment that has been in a stretch, where the last such stretch is in `found`.
  latest: List<Size?>,
}

pub fn Collector.new(segment_count: Size) -> Collector {
  Collector { latest: List.filled(segment_count, none) }
}

pub fn Collector.visit(edit self, stop: Stop) {
  proved require every strand in stop.leaving { strand.span.has_length() }

  // A stretch only starts or ends where a segment does, which is never between the grid's points.
  here = stop.position.floor
  if not stop.position.is_at(here) { return }

  var first: Size = 0
  while first < stop.leaving.size {
    last = sweep.bundle_end(stop.leaving, first)
    if last - first > 1 { @follow(here, stop.leaving[first..last]) }
    first = last
  }
}

// Takes the strands that leave a point in one direction, and starts a stretch if they're not the
// same ones as before. A stretch is first taken to last until one of its strands ends, and is cut
// short if another joins it before that.
fn Collector.follow(edit self, here: Point, bundle: [Strand]) {
  if @unfinished_stretch(here, bundle) is some(at) {
    if bundle.size == @found[at].indexes.size { return }
    @found[at].end = here
  }

  var end = bundle[0].span.end
  for strand in bundle {
    end = min(end, strand.span.end)
    @latest[strand.index] = @found.size
  }

  @found.push(Shared { start: here, end, indexes: bundle.map(strand => strand.index).sorted() })
}

// Returns the stretch that would go on past this point. All of its strands are in the bundle.
fn Collector.unfinished_stretch(self, here: Point, bundle: [Strand]) -> Size? {
  earlier = try bundle.first_where(strand => strand.span.start != here)
  at = try @latest[earlier.index]
  if @found[at].end > here { at } else { none }
}

// Returns the stretches, ordered by their starts and then by their ends.
pub fn Collector.finish(take self) -> List<Shared> {
  var found = take @found
  found.sort_by(shared => (shared.start, shared.end))
  found
}
