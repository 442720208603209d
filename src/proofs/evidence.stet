// Why only a loop can make observations impossible, and only a chain can rule out an order.
part of evidence

// Another observation carries on from this one's younger feature.
spec fn is_followed(seen: Observation, observations: [Observation]) -> Bool {
  any next in observations { next.older() == seen.younger() }
}

// Dates the features youngest first: it sets aside an observation that nothing follows, dates the
// rest, and makes that observation's younger feature the youngest of all.
spec fn history_of(observations: [Observation]) -> History {
  require observations.size <= Size.max_items()
  decreases observations.size
  claim every _, age in result.ages { age >= -observations.size }

  at = observations.find_where(seen => not is_followed(seen, observations))
    else return History { ages: SpecMap<Text, Int>() }

  rest = history_of(observations.without(at))
  History { ages: rest.ages.with_entry(observations[at].younger(), -observations.size) }
}

proof fn history_fits(observations: [Observation]) {
  require observations.size <= Size.max_items()
  decreases observations.size
  claim history_of(observations).fits(observations) or has_loop(observations, observations.size)

  if observations.find_where(seen => not is_followed(seen, observations)) is some(at) {
    rest = observations.without(at)
    history_fits(rest)
    prove is_drawn_from(rest, observations)
  } else if observations.size > 0 {
    walk_closes(observations, observations[..1], observations[1..])
  }
}

// If every observation is followed, a chain can go on until it comes to one that it has used.
proof fn walk_closes(observations: [Observation], chain: [Observation], unused: [Observation]) {
  require every seen in observations { is_followed(seen, observations) }
  require chain.size > 0 and is_chain(chain, chain[0].older(), chain[chain.size - 1].younger())
  require is_drawn_from(chain, observations)
  require every seen in observations { chain.has(seen) or unused.has(seen) }
  require chain.size + unused.size <= observations.size <= Size.max_items()
  decreases unused.size
  claim has_loop(observations, observations.size)

  last = chain[chain.size - 1]
  if observations.first_where(next => next.older() == last.younger()) is some(next) {
    if chain.find(next) is some(at) {
      prove is_drawn_from(chain[at..], observations) and is_loop(chain[at..])
    } else if unused.find(next) is some(at) {
      walk_closes(observations, chain + [next], unused.without(at))
    }
  }
}

// A loop has to pass through the guess, and what follows the guess is a chain against it.
proof fn loop_opens_at(observations: [Observation], guess: Observation, chain: [Observation]) {
  require can_all_be_true(observations) and guess.older() != guess.younger()
  require is_drawn_from(chain, observations + [guess]) and is_loop(chain)
  require chain.size <= Size.max_items()
  claim has_chain(observations, guess.younger(), guess.older())

  if chain.find(guess) is some(at) {
    rest = chain[at + 1..] + chain[..at]

    // The rest of the loop leads back, but may pass through the guess again.
    prove is_chain(rest, guess.younger(), guess.older())
    opened = rest[..rest.find(guess) else rest.size]
    prove is_drawn_from(opened, observations)
  } else {
    loop_is_impossible(chain)
  }
}
