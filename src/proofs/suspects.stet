// Why the shortest loop through the only link that doesn't fit the ranks is the shortest of all.
part of suspects

spec fn is_only_misfit(links: [Link], ranks: [Size], doubted: Link) -> Bool {
  (every link in links { is_fitting(link, ranks) or link.says_same(doubted) })
    and if doubted.is_tie {
      ranks.get(doubted.older) is some(high)
        and ranks.get(doubted.younger) is some(low)
        and low < high
    }
}

// The chain leads from the end of the doubted link back to its start, and not by that same tie.
spec fn is_way_back(links: [Link], chain: [Size], doubted: Link) -> Bool {
  is_chain(links, chain, doubted.younger, doubted.older)
    and keeps_to(links, chain, :all_but(doubted))
}

// A way back from a tie has to climb, so it has a contact.
proof fn way_back_closes_loop(links: [Link], ranks: [Size], number: Size, chain: [Size]) {
  require number < links.size and is_only_misfit(links, ranks, links[number])
  require is_way_back(links, chain, links[number])
  claim is_loop(links, [number] + chain)

  doubted = links[number]
  if doubted.is_tie and not has_contact(links, chain) {
    chains.fitting_chain_climbs(links, ranks, chain, doubted.younger, doubted.older)
  }
}

// A loop can't only climb, so it crosses the doubted link, and the rest of it holds a way back.
proof fn loop_has_way_back(links: [Link], ranks: [Size], doubted: Link, chain: List<Size>) {
  require is_only_misfit(links, ranks, doubted) and doubted.older != doubted.younger
  require is_loop(links, chain) and chain.size <= Size.max_items()
  claim any way: List<Size> { way.size < chain.size and is_way_back(links, way, doubted) }

  if chain.find_where(number => links[number].says_same(doubted)) is some(at) {
    crossed = links[chain[at]]
    rest = chain[at + 1..] + chain[..at]
    prove is_chain(links, rest, crossed.younger, crossed.older)

    // After a contact, that's a way back already. A tie may have been crossed either way, or again.
    if doubted.is_tie {
      climb_is_way_back(links, ranks, doubted, rest, crossed.younger, crossed.older)
    }
  } else {
    chains.fitting_chain_climbs(links, ranks, chain, links[chain[0]].older, links[chain[0]].older)
  }
}

// Cut a chain between the ends of a tie wherever it crosses that tie. A piece that has a contact
// climbs, so it leads from the lower end to the higher.
proof fn climb_is_way_back(
  links: [Link],
  ranks: [Size],
  tie: Link,
  chain: List<Size>,
  from: Size,
  to: Size,
) {
  require is_only_misfit(links, ranks, tie) and tie.is_tie and chain.size <= Size.max_items()
  require is_chain(links, chain, from, to) and has_contact(links, chain)
  require (from == tie.older or from == tie.younger) and (to == tie.older or to == tie.younger)
  decreases chain.size
  claim any way: List<Size> { way.size <= chain.size and is_way_back(links, way, tie) }

  if chain.find_where(number => links[number].says_same(tie)) is some(at) {
    if has_contact(links, chain[..at]) {
      climb_is_way_back(links, ranks, tie, chain[..at], from, links[chain[at]].older)
    } else {
      climb_is_way_back(links, ranks, tie, chain[at + 1..], links[chain[at]].younger, to)
    }
  } else {
    chains.fitting_chain_climbs(links, ranks, chain, from, to)
  }
}
