// The searches, on features and links that are numbered from 0. A link says that one feature is
// older than another, and a chain is a list of the numbers of links that join end to end.
part proofs/network

pub data Link { older: Size, younger: Size }

pub type Network {
  pub readonly feature_count: Size,
  pub readonly links: List<Link>,
  // For each feature, the links in which it's the older one.
  leaving: List<List<Size>>,
}
  claim @leaving.size == @feature_count
  claim every link in @links {
    link.older < @feature_count and link.younger < @feature_count
  }
  claim lists_links(@leaving, @links)

pub spec fn is_chain(links: [Link], chain: [Size], from: Int, to: Int) -> Bool {
  chain.size > 0
    and chain.all(number => number < links.size)
    and links[chain[0]].older == from
    and links[chain[chain.size - 1]].younger == to
    and every i in 1..chain.size { links[chain[i - 1]].younger == links[chain[i]].older }
}

pub fn Network.new(feature_count: Size, take links: List<Link>) -> Network {
  require every link in links { link.older < feature_count and link.younger < feature_count }
  claim result.feature_count == feature_count and result.links == old links

  var leaving = List.filled(feature_count, List<Size>())
  for number, link in links {
    invariant leaving.size == feature_count and lists_links(leaving, links[..number])

    leaving[link.older].push(number)
  }

  Network { feature_count, links, leaving }
}

// How many links it took a search to reach a feature, and the last of them. The start has none.
type Arrival { depth: Size, link: Size? }

// Returns a chain with the fewest links, if there's any. It has at least one, even if `from` is
// `to`.
pub fn Network.shortest_chain(self, from: Size, to: Size) -> List<Size>? {
  require from < @feature_count
  claim if result is some(chain) { is_chain(@links, chain, from, to) }
  claim every other: List<Size> {
    if is_chain(@links, other, from, to) { result is some(chain) and chain.size <= other.size }
  }

  var arrivals = Map<Size, Arrival>(), frontier: List<Size> = [from], depth: Size = 0
  arrivals[from] = Arrival { depth, link: none }
  while not frontier.is_empty() {
    invariant leads_back(@links, arrivals, from)
    invariant is_frontier(arrivals, frontier, depth)
    invariant every feature in frontier { feature < @feature_count }
    invariant is_explored(@links, arrivals, depth, to)

    if @link_between(frontier, to) is some(last) {
      proof no_chain_within(@links, arrivals, depth, from, to)
      return @trace_back(arrivals, from, last)
    }

    frontier = @spread(edit arrivals, frontier, depth)
    depth += 1
  }

  proof no_chain_within(@links, arrivals, depth, from, to)
  none
}

fn Network.link_between(self, features: [Size], to: Size) -> Size? {
  claim if result is some(number) {
    number < @links.size and features.has(@links[number].older) and @links[number].younger == to
  }

  claim if result is none {
    every link in @links { not (features.has(link.older) and link.younger == to) }
  }

  for at, feature in features {
    invariant every link in @links { not (features[..at].has(link.older) and link.younger == to) }

    for number in @leaving[feature] {
      if @links[number].younger == to { return number }
    }
  }

  none
}

// Follows each link out of the frontier, and returns the features that hadn't been reached yet.
fn Network.spread(
  self,
  edit arrivals: Map<Size, Arrival>,
  frontier: [Size],
  depth: Size,
) -> List<Size> {
  claim has_grown(@links, old arrivals, arrivals, frontier, result, depth)
  claim every link in @links {
    if frontier.has(link.older) { arrivals.has(link.younger) }
  }

  var next = List<Size>()
  for at, feature in frontier {
    invariant has_grown(@links, old arrivals, arrivals, frontier, next, depth)
    invariant every link in @links {
      if frontier[..at].has(link.older) { arrivals.has(link.younger) }
    }

    for done, number in @leaving[feature] {
      invariant has_grown(@links, old arrivals, arrivals, frontier, next, depth)
      invariant every link in @links {
        if frontier[..at].has(link.older) { arrivals.has(link.younger) }
      }

      invariant every i in 0..done { arrivals.has(@links[@leaving[feature][i]].younger) }

      younger = @links[number].younger
      if arrivals.has(younger) { continue }
      arrivals[younger] = Arrival { depth: depth + 1, link: number }
      next.push(younger)
    }
  }

  next
}

// The chain by which a search came from its start to the link `last`, including that link.
fn Network.trace_back(self, arrivals: Map<Size, Arrival>, from: Size, last: Size) -> List<Size> {
  proved require leads_back(@links, arrivals, from)
  proved require last < @links.size and arrivals.has(@links[last].older)
  claim is_chain(@links, result, from, @links[last].younger)
  claim result.size == arrivals[@links[last].older].depth + 1

  depth = arrivals[@links[last].older].depth
  var chain = List.filled(depth + 1, last)
  for at in reverse 0..depth {
    invariant chain.size == depth + 1 and chain[depth] == last
    invariant every number in chain { number < @links.size }
    invariant arrivals.get(@links[chain[at]].older) is some(arrival) and arrival.depth == at
    invariant every i in at + 1..chain.size {
      @links[chain[i - 1]].younger == @links[chain[i]].older
    }

    feature = @links[chain[at + 1]].older
    chain[at] = arrivals[feature].link else panic("only the start is reached by no link")
  }

  chain
}
