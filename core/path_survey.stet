// Sweeps across the paths' legs, and gathers their meetings and stretches.

must not panic

import ./chains { Chain }
import ./legs { Legs }
import ./passes { Junction }
import ./points
import ./survey { Survey }

pub data Findings { junctions: List<Junction>, chains: List<Chain> }

pub fn findings_of(cut: Legs) -> Findings {
  claim every junction in result.junctions { junction.is_of(cut.all) }
  claim result.junctions.strictly_sorted((a, b) => a.place.rank() < b.place.rank())
  claim every chain in result.chains { chain.is_of(cut.all) }
  claim result.chains.sorted((a, b) => a.points < b.points)

  all_legs = cut.all
  var junctions = List<Junction>(), walk = Survey.new(all_legs.map(leg => leg.span()))
  loop {
    invariant walk.spans() == all_legs.map(leg => leg.span())
      and walk.passed() < points.final_rank()
    invariant every it in junctions { it.is_of(all_legs) and it.place.rank() <= walk.passed() }
    invariant junctions.strictly_sorted((a, b) => a.place.rank() < b.place.rank())
    decreases points.final_rank() - walk.passed()

    stop = walk.next_stop() else break
    if passes.junction_at(stop, all_legs) is some(junction) { junctions.push(junction) }
  }

  Findings { junctions, chains: chains.chains_of(walk.finish(), all_legs) }
}
