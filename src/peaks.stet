// The search for a shortest loop that works however many mistakes there are. loops.stet says when
// it runs.
part proofs/peaks

import ./chains { Link, is_chain, is_loop, keeps_to, stays_below }
import ./network { Limits, Network }
import ./ranking { ties_are_level }

// A loop's *top* is its feature of the highest rank. Tied features share a rank, so every loop
// leaves a top by a contact. A search from each feature can therefore start with a contact, and
// leave out the features that outrank it. It then ends at once, unless the feature is a peak.
pub fn shortest_loop(network: Network) -> List<Size>? {
  claim if result is some(chain) { is_loop(network.links, chain) }
  claim every other: List<Size> {
    if is_loop(network.links, other) { result is some(chain) and chain.size <= other.size }
  }

  var shortest: List<Size>? = none
  for feature, max_rank in network.ranks {
    // No loop whose top is an earlier feature is shorter than the best so far.
    invariant every other: List<Size> {
      if starts_at_top(network.links, network.ranks, other)
          and network.links[other[0]].older < feature {
        shortest is some(chain) and chain.size <= other.size
      }
    }

    max_links = if shortest is some(chain) { chain.size - 1 } else { Int.max_value() }
    limits = Limits { ties: :not_from(feature), max_links, max_rank }
    if network.search(feature, feature, limits) is some(chain) { shortest = chain }
  }

  prove every other: List<Size> {
    if is_loop(network.links, other) { shortest is some(chain) and chain.size <= other.size }
  } by {
    can_start_at_top(network.links, network.ranks, other)
  }

  shortest
}
