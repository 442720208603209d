// The links, ranked and indexed by feature, and the breadth-first search for a shortest chain. The
// searches for a loop are built on that one, and loops.stet says how.
part proofs/network

import ./chains { Link, Ties, is_chain, is_fitting, is_within, keeps_to, stays_below }
import ./ranking { ties_are_level }

pub type Network {
  pub readonly feature_count: Size,
  pub readonly links: List<Link>,
  // For each feature, the links in which it's the older one.
  pub readonly leaving: List<List<Size>>,
  pub readonly ranks: List<Size>,
  // Whether every link fits the ranks, as they do if there's no loop.
  is_ordered: Bool,
}
  claim @leaving.size == @feature_count and @ranks.size == @feature_count
  claim every link in @links {
    link.older < @feature_count and link.younger < @feature_count
  }
  claim lists_links(@leaving, @links)
  claim ties_are_level(@links, @ranks)
  claim if @is_ordered {
    every link in @links { is_fitting(link, @ranks) }
  }

pub fn Network.new(feature_count: Size, take links: List<Link>) -> Network {
  require every link in links { link.older < feature_count and link.younger < feature_count }
  claim result.feature_count == feature_count and result.links == old links

  var leaving = List.filled(feature_count, List<Size>())
  for number, link in links { leaving[link.older].push(number) }

  ranks = ranking.rank_features(feature_count, links)
  is_ordered = links.all(link => link.fits(ranks))
  Network { feature_count, links, leaving, ranks, is_ordered }
}

// Returns a chain with the fewest links, if there's any. It has at least one, even if `from` is
// `to`.
pub fn Network.shortest_chain(self, from: Size, to: Size, ties: Ties = :every_tie) -> List<Size>? {
  require from < @feature_count and to < @feature_count
  claim if result is some(chain) {
    is_chain(@links, chain, from, to) and keeps_to(@links, chain, ties)
  }

  claim every other: List<Size> {
    if is_chain(@links, other, from, to) and keeps_to(@links, other, ties) {
      result is some(chain) and chain.size <= other.size
    }
  }

  // If no link leads down, there's no way to `to` from anything that outranks it. Without this
  // limit, a search that finds nothing would cross all that's younger than `from`.
  max_rank = if @is_ordered { @ranks[to] } else { Int.max_value() }
  prove every other: List<Size> {
    if @is_ordered and is_chain(@links, other, from, to) {
      stays_below(@links, @ranks, other, max_rank)
    }
  } by {
    chains.fitting_chain_climbs(@links, @ranks, other, from, to)
  }

  if @ranks[from] > max_rank { return none }
  @search(from, to, Limits { ties, max_rank })
}

// What a search may cross, how far it may go, and the highest rank that it may pass through.
pub data Limits { ties: Ties, max_links: Int = Int.max_value(), max_rank: Int = Int.max_value() }

fn Limits.admit(self, link: Link, ranks: [Size]) -> Bool {
  ranks[link.younger] <= @max_rank and @ties.allow(link)
}

// How many links it took a search to reach a feature, and the last of them. The start has none.
type Arrival { depth: Size, link: Size? }

// Searches breadth first for the shortest of the chains that are within the limits.
pub fn Network.search(self, from: Size, to: Size, limits: Limits) -> List<Size>? {
  require from < @feature_count
  claim if result is some(chain) {
    is_chain(@links, chain, from, to)
      and keeps_to(@links, chain, limits.ties)
      and chain.size <= limits.max_links
  }

  claim every other: List<Size> {
    if is_chain(@links, other, from, to)
        and other.size <= limits.max_links
        and stays_within(@links, @ranks, other, limits) {
      result is some(chain) and chain.size <= other.size
    }
  }

  var arrivals = Map<Size, Arrival>(), frontier: List<Size> = [from], depth: Size = 0
  arrivals[from] = Arrival { depth, link: none }
  while depth < limits.max_links and not frontier.is_empty() {
    invariant leads_back(@links, arrivals, from)
    invariant arrives_by(@links, limits.ties, arrivals)
    invariant is_frontier(arrivals, frontier, depth)
    invariant every feature in frontier { feature < @feature_count }
    invariant is_explored(@links, @ranks, limits, arrivals, depth, to)

    if @link_between(frontier, to, limits.ties) is some(last) {
      proof no_chain_within(@links, @ranks, limits, arrivals, depth, from, to)
      return @trace_back(arrivals, from, last)
    }

    frontier = @spread(edit arrivals, frontier, depth, limits)
    depth += 1
  }

  proof no_chain_within(@links, @ranks, limits, arrivals, depth, from, to)
  none
}

fn Network.link_between(self, features: [Size], to: Size, ties: Ties) -> Size? {
  claim if result is some(number) {
    number < @links.size
      and features.has(@links[number].older)
      and @links[number].younger == to
      and ties.allow(@links[number])
  }

  claim if result is none {
    every link in @links {
      not (features.has(link.older) and link.younger == to and ties.allow(link))
    }
  }

  for feature in features {
    for number in @leaving[feature] {
      if @links[number].younger == to and ties.allow(@links[number]) { return number }
    }
  }

  none
}

// Follows each link out of the frontier, and returns the features that hadn't been reached yet.
fn Network.spread(
  self,
  edit arrivals: Map<Size, Arrival>,
  frontier: [Size],
  depth: Size,
  limits: Limits,
) -> List<Size> {
  claim has_grown(@links, limits.ties, old arrivals, arrivals, frontier, result, depth)
  claim every link in @links {
    if frontier.has(link.older) and limits.admit(link, @ranks) { arrivals.has(link.younger) }
  }

  var next = List<Size>()
  for feature in frontier {
    for done, number in @leaving[feature] {
      invariant every i in 0..done {
        link = @links[@leaving[feature][i]]
        if limits.admit(link, @ranks) { arrivals.has(link.younger) }
      }

      younger = @links[number].younger
      if not limits.admit(@links[number], @ranks) or arrivals.has(younger) { continue }
      arrivals[younger] = Arrival { depth: depth + 1, link: number }
      next.push(younger)
    }
  }

  next
}

// The chain by which a search came from its start to the link `last`, including that link.
fn Network.trace_back(self, arrivals: Map<Size, Arrival>, from: Size, last: Size) -> List<Size> {
  proved require leads_back(@links, arrivals, from)
  proved require last < @links.size and arrivals.has(@links[last].older)
  claim is_chain(@links, result, from, @links[last].younger)
  claim result.size == arrivals[@links[last].older].depth + 1
  claim every number in result { number == last or is_arrival(arrivals, number) }

  depth = arrivals[@links[last].older].depth
  var chain = List.filled(depth + 1, last)
  for at in reverse 0..depth {
    invariant arrivals.get(@links[chain[at]].older) is some(arrival) and arrival.depth == at
    invariant every i in at + 1..chain.size {
      @links[chain[i - 1]].younger == @links[chain[i]].older
    }

    feature = @links[chain[at + 1]].older
    chain[at] = arrivals[feature].link else panic("only the start is reached by no link")
  }

  chain
}
