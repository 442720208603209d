// Links between features, and the chains that they form. Both features and links are numbered from
// 0. A link is a contact, which says that one feature is older than another, or a tie. A chain is a
// list of the numbers of links that join end to end.

// A tie's ends are the same age, but its link still only leads from `older` to `younger`. It takes
// a second link to cross it the other way, and both have the position of its observation as
// `source`.
pub data Link { older: Size, younger: Size, is_tie: Bool, source: Size }

// The two are contacts that lead the same way between the same features, or ties that join them.
pub fn Link.says_same(self, other: Link) -> Bool {
  @is_tie == other.is_tie
    and ((@older == other.older and @younger == other.younger)
      or (@is_tie and @older == other.younger and @younger == other.older))
}

// A tie is level, and a contact leads to a higher rank. No loop is made only of links that fit.
pub fn Link.fits(self, ranks: [Size]) -> Bool {
  if @is_tie { ranks[@older] == ranks[@younger] } else { ranks[@older] < ranks[@younger] }
}

// Which ties a search may cross. It may cross any contact.
pub type Ties = every_tie | no_ties | not_from(feature: Size) | all_but(Link)

pub fn Ties.allow(self, link: Link) -> Bool {
  not link.is_tie or match self {
    :every_tie => true
    :no_ties => false
    :not_from(feature) => link.older != feature
    :all_but(other) => not link.says_same(other)
  }
}

pub spec fn is_chain(links: [Link], chain: [Size], from: Int, to: Int) -> Bool {
  chain.size > 0
    and chain.all(number => number < links.size)
    and links[chain[0]].older == from
    and links[chain[chain.size - 1]].younger == to
    and every i in 1..chain.size { links[chain[i - 1]].younger == links[chain[i]].older }
}

// A chain that comes back to its start, and isn't only ties.
pub spec fn is_loop(links: [Link], chain: [Size]) -> Bool {
  chain.size > 0
    and chain[0] < links.size
    and is_chain(links, chain, links[chain[0]].older, links[chain[0]].older)
    and any number in chain { not links[number].is_tie }
}

pub spec fn keeps_to(links: [Link], chain: [Size], ties: Ties) -> Bool {
  every number in chain { number < links.size and ties.allow(links[number]) }
}

// What `Link.fits` should say, for claims to use.
pub spec fn is_fitting(link: Link, ranks: [Size]) -> Bool {
  ranks.get(link.older) is some(low)
    and ranks.get(link.younger) is some(high)
    and if link.is_tie { low == high } else { low < high }
}

pub spec fn has_contact(links: [Link], chain: [Size]) -> Bool {
  any number in chain { number < links.size and not links[number].is_tie }
}

pub spec fn is_within(ranks: [Size], feature: Size, max_rank: Int) -> Bool {
  feature < ranks.size and ranks[feature] <= max_rank
}

pub spec fn stays_below(links: [Link], ranks: [Size], chain: [Size], max_rank: Int) -> Bool {
  every number in chain {
    number < links.size and is_within(ranks, links[number].older, max_rank)
  }
}

// A chain of links that fit the ranks never descends, and it climbs exactly if it has a contact.
pub proof fn fitting_chain_climbs(
  links: [Link],
  ranks: [Size],
  chain: [Size],
  from: Size,
  to: Size,
) {
  require is_chain(links, chain, from, to)
  require every number in chain { is_fitting(links[number], ranks) }
  decreases chain.size
  claim from < ranks.size and to < ranks.size and ranks[from] <= ranks[to]
  claim (ranks[from] < ranks[to]) == has_contact(links, chain)
  claim stays_below(links, ranks, chain, ranks[to])

  last = chain.size - 1
  if last > 0 {
    fitting_chain_climbs(links, ranks, chain[..last], from, links[chain[last]].older)
  }
}
