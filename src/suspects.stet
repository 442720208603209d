// Looks for a *suspect*, which is one link that every loop has. A single mistake always leaves one,
// and a single search then finds the shortest loop. `Network.shortest_loop` checks what's found
// here, so only its speed depends on this module.
import ./network { Network }
import ./ranking

// The number of a link, and the ranks that the features have without it.
pub data Suspect { number: Size, ranks: List<Size> }

// Starts with the bottlenecks of any contact that's in a loop, and leaves out the middle one. If a
// loop remains, its bottlenecks can only include those on one side, so each round halves them.
pub fn find(network: Network) -> Suspect? {
  links = network.links
  var candidates = bottlenecks(network, try first_contact(network))
  while candidates.get(candidates.size / 2) is some(number) {
    doubted = links[number]
    rest = links.filter(link => not link.says_same(doubted))
    ranks = ranking.rank_plainly(network.feature_count, rest)
    contact = links.find_where(link => not link.fits(ranks) and not link.says_same(doubted))
      else return Suspect { number, ranks }

    still_possible = Set.of(bottlenecks(network, contact))
    candidates.retain(candidate => still_possible.has(candidate))
  }

  none
}

// A contact that's in a loop, if there's any. The ranks tend to point to one beside the mistake,
// where a whole row of ties may be bottlenecks, so this takes one from the far side of its loop.
fn first_contact(network: Network) -> Size? {
  ranks = ranking.rank_plainly(network.feature_count, network.links)
  near = try network.links.find_where(link => not link.fits(ranks))
  contacts = loop_through(network, near).filter(number => not network.links[number].is_tie)
  contacts[contacts.size / 2]
}

fn loop_through(network: Network, contact: Size) -> List<Size> {
  network.shortest_loop_through(contact) else panic("the contact is in a loop")
}

// The links that every loop through this contact has, in order around the loop. It walks one such
// loop, and keeps each link that no detour from an earlier feature gets past.
fn bottlenecks(network: Network, contact: Size) -> List<Size> {
  around = loop_through(network, contact)

  // How far along the loop each feature is. One that a detour has reached counts as the start.
  var places = List<Size?>.filled(network.feature_count, none)
  for at, number in around { places[network.links[number].younger] = at }

  var found: List<Size> = [contact], farthest: Size = 0, pending = List<Size>()
  for at in 1..around.size {
    step = network.links[around[at]]
    pending.push(step.older)
    while pending.pop() is some(feature) {
      for number in network.leaving[feature] {
        link = network.links[number]
        if link.says_same(step) { continue }
        if places[link.younger] is some(place) {
          farthest = max(farthest, place)
        } else {
          places[link.younger] = 0
          pending.push(link.younger)
        }
      }
    }

    if farthest < at { found.push(around[at]) }
  }

  found
}
