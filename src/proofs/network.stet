// Why the search misses nothing.
part of network

// Each link is listed under its older feature, and nowhere else.
spec fn lists_links(leaving: [List<Size>], links: [Link]) -> Bool {
  (every number, link in links {
    link.older < leaving.size and leaving[link.older].has(number)
  })
    and every feature, numbers in leaving {
      every number in numbers { number < links.size and links[number].older == feature }
    }
}

// Each feature but the start was reached by a link from one that's a step nearer to the start.
spec fn leads_back(links: [Link], arrivals: Map<Size, Arrival>, from: Size) -> Bool {
  arrivals.get(from) is some(start) and start.depth == 0 and every feature, arrival in arrivals {
    if arrival.depth == 0 {
      feature == from
    } else {
      arrival.link is some(number)
        and number < links.size
        and links[number].younger == feature
        and arrivals.get(links[number].older) is some(earlier)
        and earlier.depth == arrival.depth - 1
    }
  }
}

spec fn is_arrival(arrivals: Map<Size, Arrival>, number: Size) -> Bool {
  any _, arrival in arrivals { arrival.link == number }
}

// No feature was reached by a tie that isn't allowed.
spec fn arrives_by(links: [Link], ties: Ties, arrivals: Map<Size, Arrival>) -> Bool {
  every _, arrival in arrivals {
    if arrival.link is some(number) { number < links.size and ties.allow(links[number]) }
  }
}

// The frontier has exactly the features at this depth, and none is deeper.
spec fn is_frontier(arrivals: Map<Size, Arrival>, frontier: [Size], depth: Int) -> Bool {
  (every feature in frontier {
    arrivals.get(feature) is some(arrival) and arrival.depth == depth
  }) and every feature, arrival in arrivals { arrival.depth < depth or frontier.has(feature) }
}

// `after` is `before` and the features in `added`, each reached by a link out of the frontier.
spec fn has_grown(
  links: [Link],
  ties: Ties,
  before: Map<Size, Arrival>,
  after: Map<Size, Arrival>,
  frontier: [Size],
  added: [Size],
  depth: Int,
) -> Bool {
  (every feature, arrival in before { after.get(feature) == arrival })
    and (every feature, _ in after { before.has(feature) or added.has(feature) })
    and every feature in added {
      after.get(feature) is some(arrival)
        and arrival.depth == depth + 1
        and arrival.link is some(number)
        and number < links.size
        and links[number].younger == feature
        and frontier.has(links[number].older)
        and ties.allow(links[number])
    }
}

spec fn stays_within(links: [Link], ranks: [Size], chain: [Size], limits: Limits) -> Bool {
  keeps_to(links, chain, limits.ties) and stays_below(links, ranks, chain, limits.max_rank)
}

// Each allowed link out of a feature that's nearer than `depth` has been followed, unless it led
// above `max_rank`, and none led to `to`.
spec fn is_explored(
  links: [Link],
  ranks: [Size],
  limits: Limits,
  arrivals: Map<Size, Arrival>,
  depth: Int,
  to: Int,
) -> Bool {
  every link in links {
    if arrivals.get(link.older) is some(older) and older.depth < depth and limits.ties.allow(link) {
      link.younger != to
        and if is_within(ranks, link.younger, limits.max_rank) {
          arrivals.get(link.younger) is some(younger) and younger.depth <= older.depth + 1
        }
    }
  }
}

// So any chain to `to` is longer than `depth`, and passes through a feature at that depth.
proof fn no_chain_within(
  links: [Link],
  ranks: [Size],
  limits: Limits,
  arrivals: Map<Size, Arrival>,
  depth: Int,
  from: Size,
  to: Size,
) {
  require depth >= 0
  require arrivals.get(from) is some(start) and start.depth == 0
  require is_explored(links, ranks, limits, arrivals, depth, to)
  claim every chain: List<Size> {
    if is_chain(links, chain, from, to) and stays_within(links, ranks, chain, limits) {
      chain.size > depth and any _, arrival in arrivals { arrival.depth >= depth }
    }
  }

  prove every chain: List<Size> {
    if is_chain(links, chain, from, to) and stays_within(links, ranks, chain, limits) {
      chain.size > depth and any _, arrival in arrivals { arrival.depth >= depth }
    }
  } by {
    reaches_link(links, ranks, limits, arrivals, depth, chain, from, to, chain.size - 1)
  }
}

// A search keeps up with a chain until it comes to the depth that it has explored.
proof fn reaches_link(
  links: [Link],
  ranks: [Size],
  limits: Limits,
  arrivals: Map<Size, Arrival>,
  depth: Int,
  chain: [Size],
  from: Size,
  to: Size,
  at: Int,
) {
  require is_chain(links, chain, from, to) and 0 <= at < chain.size
  require stays_within(links, ranks, chain, limits)
  require arrivals.get(from) is some(start) and start.depth == 0
  require is_explored(links, ranks, limits, arrivals, depth, to)
  decreases at
  claim (arrivals.get(links[chain[at]].older) is some(arrival) and arrival.depth <= at)
    or (at >= depth and any _, arrival in arrivals { arrival.depth >= depth })

  if at > 0 {
    reaches_link(links, ranks, limits, arrivals, depth, chain, from, to, at - 1)
  }
}
