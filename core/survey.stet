// A sweep that gathers the shared stretches as it goes.
//
// For a user's build: keeping the two in step here lets their calls that have a `proved require` be
// `internal` (see AGENTS.md).

must not panic

import ./geometry { Span }
import ./points { final_rank }
import ./stretches { Collector, Shared }
import ./sweep { Stop, Sweep }

pub type Survey { line: Sweep, collector: Collector }
  claim @line.is_valid() and @collector.spans == @line.spans
  claim @collector.has_reached(@line.passed() + 1)

pub spec fn Survey.spans(self) -> [Span] { @line.spans }
pub spec fn Survey.passed(self) -> Int { @line.passed() }

pub fn Survey.new(spans: [Span]) -> Survey {
  claim result.spans() == spans and result.passed() == -1

  Survey { line: Sweep.new(spans), collector: Collector.new(spans) }
}

// Moves on to the next stop, and returns it. Returns none once there are no more.
pub fn Survey.next_stop(edit self) -> Stop? {
  spec from = (old self).passed()

  claim @spans() == (old self).spans()
  claim match result {
    some(stop) => stop.is_right(@spans()) and from < stop.rank() and stop.rank() == @passed()
    none => @passed() == from
  }

  claim sweep.is_quiet(
    @spans(),
    from,
    if result is some(stop) { stop.rank() } else { final_rank() },
  )

  spec passed = @line.passed()
  stop = try @line.next_stop()
  proof stretches.skip_quiet(@collector, passed, stop.rank())
  @collector.visit(stop)
  stop
}

// Returns the stretches, once there are no more stops.
pub fn Survey.finish(take self) -> List<Shared> {
  spec before = old self

  claim if before.passed() < final_rank()
      and sweep.is_quiet(before.spans(), before.passed(), final_rank()) {
    stretches.are_right(result, before.spans())
  }

  // Nothing happens after the last stop, so the collector has seen everything.
  proof if @passed() < final_rank() and sweep.is_quiet(@spans(), @passed(), final_rank()) {
    stretches.skip_quiet(@collector, @passed(), final_rank())
  }

  (take @collector).finish()
}
