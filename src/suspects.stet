// The quick search for a shortest loop, by way of a *suspect*, which is one link that every loop
// has. A single mistake always leaves one. loops.stet says when this runs.
part proofs/suspects

import ./chains { Link, has_contact, is_chain, is_fitting, is_loop, keeps_to }
import ./network { Network }
import ./ranking

// The number of a link, and the ranks that the features have without it.
type Suspect { number: Size, ranks: List<Size> }

// Returns a loop with the fewest links, or none if there's no suspect, even though there are loops.
pub fn shortest_loop(network: Network) -> List<Size>? {
  claim if result is some(chain) { is_loop(network.links, chain) }
  claim every other: List<Size> {
    if result is some(chain) and is_loop(network.links, other) { chain.size <= other.size }
  }

  // Nothing is proved of `find`, so what it finds is checked.
  suspect = try find(network)
  if not suspect.explains(network.links) { return none }

  spec doubted = network.links[suspect.number]
  prove every way: List<Size> {
    if is_way_back(network.links, way, doubted) { is_loop(network.links, [suspect.number] + way) }
  } by {
    way_back_closes_loop(network.links, suspect.ranks, suspect.number, way)
  }

  found = shortest_loop_through(network, suspect.number)
  prove every other: List<Size> {
    if is_loop(network.links, other) { found is some(chain) and chain.size <= other.size }
  } by {
    if doubted.older != doubted.younger {
      loop_has_way_back(network.links, suspect.ranks, doubted, other)
    }
  }

  found
}

// Every link fits the suspect's ranks, unless it says the same as the suspect. If that's a tie,
// it's the link that leads down, which is the way that a loop has to cross it.
fn Suspect.explains(self, links: [Link]) -> Bool {
  claim if result {
    @number < links.size and is_only_misfit(links, @ranks, links[@number])
  }

  doubted = links[@number]
  links.all(link => link.fits(@ranks) or link.says_same(doubted))
    and (not doubted.is_tie or @ranks[doubted.younger] < @ranks[doubted.older])
}

// This link, and then the shortest way back to its start. A tie can't be its own way back.
fn shortest_loop_through(network: Network, number: Size) -> List<Size>? {
  link = network.links[number]
  if link.younger == link.older { return [number] }
  [number] + (try network.shortest_chain(link.younger, link.older, :all_but(link)))
}

// Starts with the bottlenecks of any contact that's in a loop, and leaves out the middle one. If a
// loop remains, its bottlenecks can only include those on one side, so each round halves them.
fn find(network: Network) -> Suspect? {
  links = network.links
  var candidates = bottlenecks(network, try halfway_contact(network))
  while candidates.get(candidates.size / 2) is some(number) {
    doubted = links[number]
    rest = links.filter(link => not link.says_same(doubted))
    ranks = ranking.rank_plainly(network.feature_count, rest)
    contact = links.find_where(link => not link.fits(ranks) and not link.says_same(doubted))
      else return Suspect { number, ranks }

    still_possible = Set.of(bottlenecks(network, contact))
    candidates.retain(candidate => still_possible.has(candidate))
  }

  none
}

// A contact that's in a loop, if there's any. The ranks tend to point to one beside the mistake,
// where a whole row of ties may be bottlenecks, so this takes the one that's halfway round its
// loop.
fn halfway_contact(network: Network) -> Size? {
  ranks = ranking.rank_plainly(network.feature_count, network.links)
  near = try network.links.find_where(link => not link.fits(ranks))
  contacts = loop_through(network, near).filter(number => not network.links[number].is_tie)
  contacts[contacts.size / 2]
}

fn loop_through(network: Network, contact: Size) -> List<Size> {
  shortest_loop_through(network, contact) else panic("the contact is in a loop")
}

// The links that every loop through this contact has, in order around the loop. It walks one such
// loop, and keeps each link that no detour from an earlier feature gets past.
fn bottlenecks(network: Network, contact: Size) -> List<Size> {
  around = loop_through(network, contact)

  // How far along the loop each feature is. One that a detour has reached counts as the start.
  var places = List<Size?>.filled(network.feature_count, none)
  for at, number in around { places[network.links[number].younger] = at }

  var found: List<Size> = [contact], farthest: Size = 0, pending = List<Size>()
  for at in 1..around.size {
    step = network.links[around[at]]
    pending.push(step.older)
    while pending.pop() is some(feature) {
      for number in network.leaving[feature] {
        link = network.links[number]
        if link.says_same(step) { continue }
        if places[link.younger] is some(place) {
          farthest = max(farthest, place)
        } else {
          places[link.younger] = 0
          pending.push(link.younger)
        }
      }
    }

    if farthest < at { found.push(around[at]) }
  }

  found
}
