// Sweeps across the paths' legs, and gathers their meetings and stretches.

must not panic

import ./chains { Chain }
import ./legs { Legs }
import ./passes { Junction }
import ./points
import ./survey { Survey }

pub data Findings { junctions: List<Junction>, chains: List<Chain> }

pub fn findings_of(cut: Legs) -> Findings {
  claim every junction in result.junctions {
    junction.is_of(cut.all) and junction.is_right(cut.all)
  }

  claim passes.are_found(result.junctions, cut.all, points.final_rank())
  claim result.junctions.strictly_sorted((a, b) => a.place.rank() < b.place.rank())
  claim every chain in result.chains { chain.is_of(cut.all) }
  claim result.chains.sorted((a, b) => a.points < b.points)

  all_legs = cut.all
  var junctions = List<Junction>(), walk = Survey.new(all_legs.map(leg => leg.span()))
  loop {
    invariant walk.spans() == legs.spans_of(all_legs) and walk.passed() < points.final_rank()
    invariant every it in junctions {
      it.is_of(all_legs) and it.is_right(all_legs) and it.place.rank() <= walk.passed()
    }

    // No meeting has been missed so far.
    invariant passes.are_found(junctions, all_legs, walk.passed() + 1)
    decreases points.final_rank() - walk.passed()

    spec (passed, before) = (walk.passed(), junctions)
    stop = walk.next_stop() else break
    if passes.junction_at(stop, all_legs) is some(junction) { junctions.push(junction) }
    proof passes.skip_quiet(before, all_legs, passed, stop.rank())
    proof passes.pass_stop(before, junctions, all_legs, stop.position)
  }

  proof passes.skip_quiet(junctions, all_legs, walk.passed(), points.final_rank())
  Findings { junctions, chains: chains.chains_of(walk.finish(), all_legs) }
}
