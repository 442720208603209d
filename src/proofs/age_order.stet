// Why a chain of numbered links and a chain of observations are the same thing.
part of age_order

// Each feature has a number of its own, counting from 0.
spec fn is_numbering(numbers: Map<Text, Size>) -> Bool {
  every name, number in numbers {
    number < numbers.size
      and every other_name, other in numbers { other != number or other_name == name }
  }
}

// The link leads the way that the observation was written, from its object to its subject.
spec fn runs_along(link: Link, seen: Observation, numbers: Map<Text, Size>) -> Bool {
  link.is_tie == seen.is_tie()
    and numbers.get(seen.object) == link.older
    and numbers.get(seen.subject) == link.younger
}

spec fn runs_back(link: Link, seen: Observation, numbers: Map<Text, Size>) -> Bool {
  link.is_tie
    and seen.is_tie()
    and numbers.get(seen.subject) == link.older
    and numbers.get(seen.object) == link.younger
}

spec fn mirrors(observations: [Observation], numbers: Map<Text, Size>, links: [Link]) -> Bool {
  (every link in links {
    observations.get(link.source) is some(seen)
      and (runs_along(link, seen, numbers) or runs_back(link, seen, numbers))
  })
    and every seen in observations {
      (any link in links { runs_along(link, seen, numbers) })
        and if seen.is_tie() {
          any link in links { runs_back(link, seen, numbers) }
        }
    }
}

// The two have their ties in the same places.
spec fn ties_match(links: [Link], chain: [Size], cited: [Observation]) -> Bool {
  chain.size == cited.size and every at, number in chain {
    number < links.size and links[number].is_tie == cited[at].is_tie()
  }
}

proof fn links_have_chain(
  observations: [Observation],
  numbers: Map<Text, Size>,
  links: [Link],
  chain: [Size],
  cited: [Observation],
  from: Str,
  to: Str,
) {
  require is_numbering(numbers) and mirrors(observations, numbers, links)
  require numbers.has(from) and numbers.has(to)
  require chains.is_chain(links, chain, numbers[from], numbers[to])
  require cited.size == chain.size
    and every at, number in chain { cited[at] == observations[links[number].source] }
  decreases chain.size
  claim is_drawn_from(cited, observations) and is_chain(cited, from, to)
  claim ties_match(links, chain, cited)

  last = chain.size - 1
  (link, seen) = (links[chain[last]], cited[last])
  before = if runs_along(link, seen, numbers) { seen.object } else { seen.subject }
  if last > 0 {
    links_have_chain(observations, numbers, links, chain[..last], cited[..last], from, before)
  }
}

spec fn has_links(links: [Link], cited: [Observation], from: Int, to: Int) -> Bool {
  any chain: List<Size> {
    ties_match(links, chain, cited) and chains.is_chain(links, chain, from, to)
  }
}

proof fn chain_has_links(
  observations: [Observation],
  numbers: Map<Text, Size>,
  links: [Link],
  cited: [Observation],
  from: Str,
  to: Str,
) {
  require mirrors(observations, numbers, links)
  require links.size <= Size.max_items() and 0 < cited.size <= Size.max_items()
  require is_drawn_from(cited, observations) and is_chain(cited, from, to)
  decreases cited.size
  claim numbers.has(from) and numbers.has(to)
  claim has_links(links, cited, numbers[from], numbers[to])

  (rest, seen) = (cited[..cited.size - 1], cited[cited.size - 1])
  before = if seen.subject == to { seen.object } else { seen.subject }
  found = links.find_where(link => {
    if seen.subject == to {
      runs_along(link, seen, numbers)
    } else {
      runs_back(link, seen, numbers)
    }
  })

  if found is some(number) {
    if rest.is_empty() {
      prove ties_match(links, [number], cited)
        and chains.is_chain(links, [number], numbers[from], numbers[to])
    } else {
      chain_has_links(observations, numbers, links, rest, from, before)
      prove every chain: List<Size> {
        if ties_match(links, chain, rest)
            and chains.is_chain(links, chain, numbers[from], numbers[before]) {
          has_links(links, cited, numbers[from], numbers[to])
        }
      } by {
        prove ties_match(links, chain + [number], cited)
          and chains.is_chain(links, chain + [number], numbers[from], numbers[to])
      }
    }
  }
}

proof fn loop_has_links(
  observations: [Observation],
  numbers: Map<Text, Size>,
  links: [Link],
  cited: [Observation],
) {
  require mirrors(observations, numbers, links)
  require links.size <= Size.max_items() and cited.size <= Size.max_items()
  require is_drawn_from(cited, observations) and is_loop(cited)
  claim any chain: List<Size> { chain.size == cited.size and chains.is_loop(links, chain) }

  prove every feature: Text {
    if is_chain(cited, feature, feature) {
      any chain: List<Size> { chain.size == cited.size and chains.is_loop(links, chain) }
    }
  } by {
    chain_has_links(observations, numbers, links, cited, feature, feature)
  }
}

proof fn links_have_loop(
  observations: [Observation],
  numbers: Map<Text, Size>,
  links: [Link],
  chain: [Size],
  cited: [Observation],
) {
  require is_numbering(numbers) and mirrors(observations, numbers, links)
  require chains.is_loop(links, chain)
  require cited.size == chain.size
    and every at, number in chain { cited[at] == observations[links[number].source] }
  claim is_drawn_from(cited, observations) and is_loop(cited) and ties_match(links, chain, cited)

  start = if runs_along(links[chain[0]], cited[0], numbers) {
    cited[0].object
  } else {
    cited[0].subject
  }

  links_have_chain(observations, numbers, links, chain, cited, start, start)
}
