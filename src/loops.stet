// Finds a shortest loop, which is a smallest conflict. This is the plan.
//
// 1. When a Network is built, ranking.stet gives each feature a *rank*. Tied features are level,
//    and as far as the loops allow, each contact climbs. A *peak* is a feature with a contact that
//    doesn't. A loop can't climb all the way round, so each has a peak, and if there's no loop,
//    there's no peak.
// 2. With few peaks, peaks.stet searches from each for the shortest way back to it. That always
//    gives the right answer, but each peak may cost a pass over the whole network.
// 3. One mistake can make thousands of peaks. So with many, suspects.stet first looks for a
//    *suspect*, which is a link that every loop has, and one search then gives the shortest loop.
//    If there's no suspect, there are several mistakes, and step 2 has to be used after all.
// 4. `turn_to_start` chooses where the loop's listing starts.
//
// A loop is the shortest whatever the ranks are, so long as tied features are level. But the ranks
// and the choice of search decide which of several equally short loops a user is shown.
import ./chains { is_loop }
import ./network { Network }
import ./peaks
import ./ranking
import ./suspects

// Returns a loop with the fewest links, if there's any.
pub fn shortest(network: Network) -> List<Size>? {
  claim if result is some(chain) { is_loop(network.links, chain) }
  claim every other: List<Size> {
    if is_loop(network.links, other) { result is some(chain) and chain.size <= other.size }
  }

  if ranking.has_many_peaks(network.links, network.ranks)
      and suspects.shortest_loop(network) is some(chain) {
    return chain
  }

  peaks.shortest_loop(network)
}

// Turns a loop so that it starts with the tie whose source comes first, or if it has none, at its
// top. So it's listed the same way whichever search found it.
pub fn turn_to_start(network: Network, chain: [Size]) -> List<Size> {
  proved require is_loop(network.links, chain)
  claim is_loop(network.links, result) and result.size == chain.size
  claim every number in result {
    if network.links[number].is_tie {
      network.links[result[0]].is_tie
        and network.links[result[0]].source <= network.links[number].source
    }
  }

  (links, ranks) = (network.links[..], network.ranks[..])
  ties = chain.filter(number => links[number].is_tie)
  first = ties.min_by(number => links[number].source)
    else chain.min_by(number => (-ranks[links[number].older], links[number].older))
    else panic("a loop has a link")
  at = chain.find(first) else panic("the link came from the chain")
  chain[at..] + chain[..at]
}
