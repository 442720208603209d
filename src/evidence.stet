// What it means for observations to prove something, or to contradict themselves. Only claims use
// this module.
part proofs/evidence

import ./observation { Observation }

pub spec fn is_drawn_from(part: [Observation], whole: [Observation]) -> Bool {
  every seen in part { whole.has(seen) }
}

pub spec fn has_contact(observations: [Observation]) -> Bool {
  any seen in observations { not seen.is_tie() }
}

pub spec fn has_tie(observations: [Observation]) -> Bool {
  any seen in observations { seen.is_tie() }
}

// The feature from which this observation leads to `to`, if it does. A contact leads from older to
// younger, and a tie leads both ways.
pub spec fn leads_from(seen: Observation, to: Str) -> Str? {
  if not seen.is_tie() {
    return if seen.younger() == to { seen.older() } else { none }
  }

  if seen.subject == to { seen.object } else if seen.object == to { seen.subject } else { none }
}

// The observations join end to end, from the feature `from` to the feature `to`.
pub spec fn is_chain(chain: [Observation], from: Str, to: Str) -> Bool {
  decreases chain.size

  last = chain.last() else return from == to
  leads_from(last, to) is some(before) and is_chain(chain[..chain.size - 1], from, before)
}

pub spec fn has_chain(observations: [Observation], from: Str, to: Str) -> Bool {
  any chain: List<Observation> {
    is_drawn_from(chain, observations) and is_chain(chain, from, to)
  }
}

// A chain that makes a feature older than itself.
pub spec fn is_loop(chain: [Observation]) -> Bool {
  has_contact(chain) and any feature: Text { is_chain(chain, feature, feature) }
}

pub spec fn has_loop(observations: [Observation], max_size: Int) -> Bool {
  any chain: List<Observation> {
    is_drawn_from(chain, observations) and is_loop(chain) and chain.size <= max_size
  }
}

// One way that the past might have gone, which gives each feature an age.
pub spec data History { ages: SpecMap<Text, Int> }

pub spec fn History.age(self, feature: Str) -> Int { @ages.get(feature) else 0 }

pub spec fn History.bears_out(self, seen: Observation) -> Bool {
  if seen.is_tie() {
    @age(seen.subject) == @age(seen.object)
  } else {
    @age(seen.older()) > @age(seen.younger())
  }
}

pub spec fn History.fits(self, observations: [Observation]) -> Bool {
  every seen in observations { @bears_out(seen) }
}

pub spec fn can_all_be_true(observations: [Observation]) -> Bool {
  any history: History { history.fits(observations) }
}

// The observations can all be true, with `older` older than `younger`.
pub spec fn allows_order(observations: [Observation], older: Str, younger: Str) -> Bool {
  any history: History {
    history.fits(observations) and history.age(older) > history.age(younger)
  }
}

// A chain puts its ends in order in every history that fits it.
pub proof fn chain_orders_its_ends(
  chain: [Observation],
  older: Str,
  younger: Str,
  history: History,
) {
  require is_chain(chain, older, younger) and history.fits(chain)
  claim history.age(older) > history.age(younger)

  last = chain.size - 1
  if last > 0 {
    chain_orders_its_ends(chain[..last], older, chain[last].older(), history)
  }
}

pub proof fn loop_is_impossible(chain: [Observation]) {
  require is_loop(chain)
  claim not can_all_be_true(chain)

  prove every history: History {
    if history.fits(chain) { false }
  } by {
    chain_orders_its_ends(chain, chain[0].older(), chain[0].older(), history)
  }
}

// So a shortest loop is a smallest set of any kind that contradicts itself.
pub proof fn only_loops_are_impossible(observations: [Observation]) {
  require observations.size <= Size.max_items()
  claim can_all_be_true(observations) or has_loop(observations, observations.size)

  history_fits(observations)
}

// Observations that can all be true allow any order of two features that no chain rules out.
pub proof fn only_chains_rule_out(observations: [Observation], older: Str, younger: Str) {
  require observations.size < Size.max_items()
  require can_all_be_true(observations) and older != younger
  claim allows_order(observations, older, younger) or has_chain(observations, younger, older)

  // Suppose that someone saw that order too. Either it fits, or it closes a loop.
  guess = Observation { label: "", subject: younger, relation: :cuts, object: older }
  only_loops_are_impossible(observations + [guess])

  prove every chain: List<Observation> {
    if is_drawn_from(chain, observations + [guess]) and is_loop(chain) {
      has_chain(observations, younger, older)
    }
  } by {
    loop_opens_at(observations, guess, chain)
  }
}
