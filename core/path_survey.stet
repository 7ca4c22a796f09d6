// Sweeps across the paths' legs, and gathers their meetings and stretches.

import ./chains { Chain }
import ./legs { Leg }
import ./passes { Junction }
import ./survey { Survey }

pub data Findings { junctions: List<Junction>, chains: List<Chain> }

pub fn findings_of(all_legs: [Leg]) -> Findings {
  var junctions = List<Junction>(), walk = Survey.new(all_legs.map(leg => leg.span()))
  while walk.next_stop() is some(stop) {
    if passes.junction_at(stop, all_legs) is some(junction) { junctions.push(junction) }
  }

  Findings { junctions, chains: chains.chains_of(walk.finish(), all_legs) }
}
