// Why a chain of numbered links and a chain of observations are the same thing.
part of age_order

// Each feature has a number of its own, counting from 0.
spec fn is_numbering(numbers: Map<Text, Size>) -> Bool {
  every name, number in numbers {
    number < numbers.size
      and every other_name, other in numbers { other != number or other_name == name }
  }
}

spec fn mirrors(observations: [Observation], numbers: Map<Text, Size>, links: [Link]) -> Bool {
  links.size == observations.size and every at, seen in observations {
    numbers.get(seen.older()) == links[at].older
      and numbers.get(seen.younger()) == links[at].younger
  }
}

proof fn links_have_chain(
  observations: [Observation],
  numbers: Map<Text, Size>,
  links: [Link],
  chain: [Size],
  cited: [Observation],
  older: Str,
  younger: Str,
) {
  require is_numbering(numbers) and mirrors(observations, numbers, links)
  require numbers.has(older) and numbers.has(younger)
  require network.is_chain(links, chain, numbers[older], numbers[younger])
  require cited.size == chain.size
    and every at, number in chain { cited[at] == observations[number] }
  claim is_drawn_from(cited, observations) and is_chain(cited, older, younger)
}

proof fn chain_has_links(
  observations: [Observation],
  numbers: Map<Text, Size>,
  links: [Link],
  cited: [Observation],
  older: Str,
  younger: Str,
) {
  require mirrors(observations, numbers, links)
  require observations.size <= Size.max_items() and cited.size <= Size.max_items()
  require is_drawn_from(cited, observations) and is_chain(cited, older, younger)
  claim numbers.has(older) and numbers.has(younger)
  claim any chain: List<Size> {
    chain.size == cited.size and network.is_chain(links, chain, numbers[older], numbers[younger])
  }

  chain = cited.map(seen => observations.find(seen) else 0)
  prove every at, seen in cited {
    chain[at] < observations.size and observations[chain[at]] == seen
  }

  prove network.is_chain(links, chain, numbers[older], numbers[younger])
}
