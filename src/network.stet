// The searches for a shortest chain and a shortest loop.
part proofs/climbing, proofs/network

import ./chains {
  Link, Ties, has_contact, is_chain, is_fitting, is_loop, is_within, keeps_to, stays_below,
}
import ./ranking { ties_are_level }
import ./suspects { Suspect }

pub type Network {
  pub readonly feature_count: Size,
  pub readonly links: List<Link>,
  // For each feature, the links in which it's the older one.
  pub readonly leaving: List<List<Size>>,
  ranks: List<Size>,
  // Whether every link fits the ranks, as they do if there's no loop.
  is_ordered: Bool,
}
  claim @leaving.size == @feature_count and @ranks.size == @feature_count
  claim every link in @links {
    link.older < @feature_count and link.younger < @feature_count
  }
  claim lists_links(@leaving, @links)
  claim ties_are_level(@links, @ranks)
  claim if @is_ordered {
    every link in @links { is_fitting(link, @ranks) }
  }

pub fn Network.new(feature_count: Size, take links: List<Link>) -> Network {
  require every link in links { link.older < feature_count and link.younger < feature_count }
  claim result.feature_count == feature_count and result.links == old links

  var leaving = List.filled(feature_count, List<Size>())
  for number, link in links { leaving[link.older].push(number) }

  ranks = ranking.rank_features(feature_count, links)
  is_ordered = links.all(link => link.fits(ranks))
  Network { feature_count, links, leaving, ranks, is_ordered }
}

// Returns a loop with the fewest links, if there's any.
pub fn Network.shortest_loop(self) -> List<Size>? {
  claim if result is some(chain) { is_loop(@links, chain) }
  claim every other: List<Size> {
    if is_loop(@links, other) { result is some(chain) and chain.size <= other.size }
  }

  // Each peak may cost a search of the whole network, and one mistake can make thousands of them.
  if ranking.has_many_peaks(@links, @ranks)
      and suspects.find(self) is some(suspect)
      and @is_explained_by(suspect) {
    spec doubted = @links[suspect.number]
    prove every way: List<Size> {
      if is_way_back(@links, way, doubted) { is_loop(@links, [suspect.number] + way) }
    } by {
      way_back_closes_loop(@links, suspect.ranks, suspect.number, way)
    }

    found = @shortest_loop_through(suspect.number)
    prove every other: List<Size> {
      if is_loop(@links, other) { found is some(chain) and chain.size <= other.size }
    } by {
      if doubted.older != doubted.younger {
        loop_has_way_back(@links, suspect.ranks, doubted, other)
      }
    }

    return found
  }

  @shortest_loop_from_peaks()
}

// Every link fits the suspect's ranks, unless it says the same as the suspect. If that's a tie,
// it's the link that leads down, which is the way that a loop has to cross it.
fn Network.is_explained_by(self, suspect: Suspect) -> Bool {
  claim if result {
    suspect.number < @links.size and is_only_misfit(@links, suspect.ranks, @links[suspect.number])
  }

  (doubted, ranks) = (@links[suspect.number], suspect.ranks[..])
  @links.all(link => link.fits(ranks) or link.says_same(doubted))
    and (not doubted.is_tie or ranks[doubted.younger] < ranks[doubted.older])
}

// This link, and then the shortest way back to its start. A tie can't be its own way back.
pub fn Network.shortest_loop_through(self, number: Size) -> List<Size>? {
  link = @links[number]
  if link.younger == link.older { return [number] }
  [number] + (try @shortest_chain(link.younger, link.older, :all_but(link)))
}

// Tied features share a rank, so every loop leaves its highest rank by a contact. A search from
// each feature can therefore start with a contact, and leave out the features that outrank it. Most
// searches then end at once, and where there's no loop, they all do.
fn Network.shortest_loop_from_peaks(self) -> List<Size>? {
  claim if result is some(chain) { is_loop(@links, chain) }
  claim every other: List<Size> {
    if is_loop(@links, other) { result is some(chain) and chain.size <= other.size }
  }

  var shortest: List<Size>? = none
  for feature, max_rank in @ranks {
    // No loop that peaks at an earlier feature is shorter than the best so far.
    invariant every other: List<Size> {
      if starts_at_peak(@links, @ranks, other) and @links[other[0]].older < feature {
        shortest is some(chain) and chain.size <= other.size
      }
    }

    max_links = if shortest is some(chain) { chain.size - 1 } else { Int.max_value() }
    limits = Limits { ties: :not_from(feature), max_links, max_rank }
    if @search(feature, feature, limits) is some(chain) { shortest = chain }
  }

  prove every other: List<Size> {
    if is_loop(@links, other) { shortest is some(chain) and chain.size <= other.size }
  } by {
    can_start_at_peak(@links, @ranks, other)
  }

  shortest
}

// Turns a loop so that it starts with the tie whose source comes first, or if it has none, at its
// highest feature. So it's listed the same way whichever search found it.
pub fn Network.turn_to_start(self, chain: [Size]) -> List<Size> {
  proved require is_loop(@links, chain)
  claim is_loop(@links, result) and result.size == chain.size
  claim every number in result {
    if @links[number].is_tie {
      @links[result[0]].is_tie and @links[result[0]].source <= @links[number].source
    }
  }

  ties = chain.filter(number => @links[number].is_tie)
  first = ties.min_by(number => @links[number].source)
    else chain.min_by(number => (-@ranks[@links[number].older], @links[number].older))
    else panic("a loop has a link")
  at = chain.find(first) else panic("the link came from the chain")
  chain[at..] + chain[..at]
}

// Returns a chain with the fewest links, if there's any. It has at least one, even if `from` is
// `to`.
pub fn Network.shortest_chain(self, from: Size, to: Size, ties: Ties = :every_tie) -> List<Size>? {
  require from < @feature_count and to < @feature_count
  claim if result is some(chain) {
    is_chain(@links, chain, from, to) and keeps_to(@links, chain, ties)
  }

  claim every other: List<Size> {
    if is_chain(@links, other, from, to) and keeps_to(@links, other, ties) {
      result is some(chain) and chain.size <= other.size
    }
  }

  // If no link leads down, there's no way to `to` from anything that outranks it. Without this
  // limit, a search that finds nothing would cross all that's younger than `from`.
  max_rank = if @is_ordered { @ranks[to] } else { Int.max_value() }
  prove every other: List<Size> {
    if @is_ordered and is_chain(@links, other, from, to) {
      stays_below(@links, @ranks, other, max_rank)
    }
  } by {
    chains.fitting_chain_climbs(@links, @ranks, other, from, to)
  }

  if @ranks[from] > max_rank { return none }
  @search(from, to, Limits { ties, max_rank })
}

// What a search may cross, how far it may go, and the highest rank that it may pass through.
type Limits { ties: Ties, max_links: Int = Int.max_value(), max_rank: Int = Int.max_value() }

fn Limits.admit(self, link: Link, ranks: [Size]) -> Bool {
  ranks[link.younger] <= @max_rank and @ties.allow(link)
}

// How many links it took a search to reach a feature, and the last of them. The start has none.
type Arrival { depth: Size, link: Size? }

// Searches breadth first for the shortest of the chains that are within the limits.
fn Network.search(self, from: Size, to: Size, limits: Limits) -> List<Size>? {
  require from < @feature_count
  claim if result is some(chain) {
    is_chain(@links, chain, from, to)
      and keeps_to(@links, chain, limits.ties)
      and chain.size <= limits.max_links
  }

  claim every other: List<Size> {
    if is_chain(@links, other, from, to)
        and other.size <= limits.max_links
        and stays_within(@links, @ranks, other, limits) {
      result is some(chain) and chain.size <= other.size
    }
  }

  var arrivals = Map<Size, Arrival>(), frontier: List<Size> = [from], depth: Size = 0
  arrivals[from] = Arrival { depth, link: none }
  while depth < limits.max_links and not frontier.is_empty() {
    invariant leads_back(@links, arrivals, from)
    invariant arrives_by(@links, limits.ties, arrivals)
    invariant is_frontier(arrivals, frontier, depth)
    invariant every feature in frontier { feature < @feature_count }
    invariant is_explored(@links, @ranks, limits, arrivals, depth, to)

    if @link_between(frontier, to, limits.ties) is some(last) {
      proof no_chain_within(@links, @ranks, limits, arrivals, depth, from, to)
      return @trace_back(arrivals, from, last)
    }

    frontier = @spread(edit arrivals, frontier, depth, limits)
    depth += 1
  }

  proof no_chain_within(@links, @ranks, limits, arrivals, depth, from, to)
  none
}

fn Network.link_between(self, features: [Size], to: Size, ties: Ties) -> Size? {
  claim if result is some(number) {
    number < @links.size
      and features.has(@links[number].older)
      and @links[number].younger == to
      and ties.allow(@links[number])
  }

  claim if result is none {
    every link in @links {
      not (features.has(link.older) and link.younger == to and ties.allow(link))
    }
  }

  for feature in features {
    for number in @leaving[feature] {
      if @links[number].younger == to and ties.allow(@links[number]) { return number }
    }
  }

  none
}

// Follows each link out of the frontier, and returns the features that hadn't been reached yet.
fn Network.spread(
  self,
  edit arrivals: Map<Size, Arrival>,
  frontier: [Size],
  depth: Size,
  limits: Limits,
) -> List<Size> {
  claim has_grown(@links, limits.ties, old arrivals, arrivals, frontier, result, depth)
  claim every link in @links {
    if frontier.has(link.older) and limits.admit(link, @ranks) { arrivals.has(link.younger) }
  }

  var next = List<Size>()
  for feature in frontier {
    for done, number in @leaving[feature] {
      invariant every i in 0..done {
        link = @links[@leaving[feature][i]]
        if limits.admit(link, @ranks) { arrivals.has(link.younger) }
      }

      younger = @links[number].younger
      if not limits.admit(@links[number], @ranks) or arrivals.has(younger) { continue }
      arrivals[younger] = Arrival { depth: depth + 1, link: number }
      next.push(younger)
    }
  }

  next
}

// The chain by which a search came from its start to the link `last`, including that link.
fn Network.trace_back(self, arrivals: Map<Size, Arrival>, from: Size, last: Size) -> List<Size> {
  proved require leads_back(@links, arrivals, from)
  proved require last < @links.size and arrivals.has(@links[last].older)
  claim is_chain(@links, result, from, @links[last].younger)
  claim result.size == arrivals[@links[last].older].depth + 1
  claim every number in result { number == last or is_arrival(arrivals, number) }

  depth = arrivals[@links[last].older].depth
  var chain = List.filled(depth + 1, last)
  for at in reverse 0..depth {
    invariant arrivals.get(@links[chain[at]].older) is some(arrival) and arrival.depth == at
    invariant every i in at + 1..chain.size {
      @links[chain[i - 1]].younger == @links[chain[i]].older
    }

    feature = @links[chain[at + 1]].older
    chain[at] = arrivals[feature].link else panic("only the start is reached by no link")
  }

  chain
}
