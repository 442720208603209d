// What it means for observations to prove something, or to contradict themselves. Only claims use
// this module.
part proofs/evidence

import ./observation { Observation }

pub spec fn is_drawn_from(part: [Observation], whole: [Observation]) -> Bool {
  every seen in part { whole.has(seen) }
}

pub spec fn has_contact(observations: [Observation]) -> Bool {
  any seen in observations { not seen.is_tie() }
}

pub spec fn has_tie(observations: [Observation]) -> Bool {
  any seen in observations { seen.is_tie() }
}

// The feature from which this observation leads to `to`, if it does. A contact leads from older to
// younger, and a tie leads both ways.
pub spec fn leads_from(seen: Observation, to: Str) -> Str? {
  if not seen.is_tie() {
    return if seen.younger() == to { seen.older() } else { none }
  }

  if seen.subject == to { seen.object } else if seen.object == to { seen.subject } else { none }
}

// The observations join end to end, from the feature `from` to the feature `to`.
pub spec fn is_chain(chain: [Observation], from: Str, to: Str) -> Bool {
  decreases chain.size

  last = chain.last() else return from == to
  leads_from(last, to) is some(before) and is_chain(chain[..chain.size - 1], from, before)
}

pub spec fn has_chain(observations: [Observation], from: Str, to: Str, max_size: Int) -> Bool {
  any chain: List<Observation> {
    is_drawn_from(chain, observations) and is_chain(chain, from, to) and chain.size <= max_size
  }
}

// A chain that makes a feature older than itself.
pub spec fn is_loop(chain: [Observation]) -> Bool {
  has_contact(chain) and any feature: Text { is_chain(chain, feature, feature) }
}

pub spec fn has_loop(observations: [Observation], max_size: Int) -> Bool {
  any chain: List<Observation> {
    is_drawn_from(chain, observations) and is_loop(chain) and chain.size <= max_size
  }
}

// One way that the past might have gone, which gives each feature an age.
pub spec data History { ages: SpecMap<Text, Age> }

// A bare Int in a SpecMap has only 64 bits, and a proof needs to stretch ages without limit.
pub spec data Age { years: Int }

pub spec fn History.age(self, feature: Str) -> Int { @ages.get(feature)?.years else 0 }

pub spec fn History.bears_out(self, seen: Observation) -> Bool {
  if seen.is_tie() {
    @age(seen.subject) == @age(seen.object)
  } else {
    @age(seen.older()) > @age(seen.younger())
  }
}

pub spec fn History.fits(self, observations: [Observation]) -> Bool {
  every seen in observations { @bears_out(seen) }
}

pub spec fn can_all_be_true(observations: [Observation]) -> Bool {
  any history: History { history.fits(observations) }
}

// The observations can all be true, with `older` older than `younger`.
pub spec fn allows_order(observations: [Observation], older: Str, younger: Str) -> Bool {
  any history: History {
    history.fits(observations) and history.age(older) > history.age(younger)
  }
}

// In every history that fits a chain, a contact puts its ends in order, and ties alone make them
// the same age.
pub proof fn chain_dates_its_ends(chain: [Observation], from: Str, to: Str, history: History) {
  require is_chain(chain, from, to) and history.fits(chain)
  decreases chain.size
  claim if has_contact(chain) {
    history.age(from) > history.age(to)
  } else {
    history.age(from) == history.age(to)
  }

  if chain.last() is some(last) and leads_from(last, to) is some(before) {
    chain_dates_its_ends(chain[..chain.size - 1], from, before, history)
  }
}

pub proof fn loop_is_impossible(chain: [Observation]) {
  require is_loop(chain)
  claim not can_all_be_true(chain)

  prove every history: History, feature: Text {
    if history.fits(chain) and is_chain(chain, feature, feature) { false }
  } by {
    chain_dates_its_ends(chain, feature, feature, history)
  }
}

// So a shortest loop is a smallest set of any kind that contradicts itself.
pub proof fn only_loops_are_impossible(observations: [Observation]) {
  require observations.size <= Size.max_items()
  decreases observations.size
  claim can_all_be_true(observations) or has_loop(observations, observations.size)

  if observations.is_empty() {
    prove History { ages: SpecMap<Text, Age>() }.fits(observations)
  } else {
    rest = observations[..observations.size - 1]
    only_loops_are_impossible(rest)
    prove every history: History {
      if history.fits(rest) {
        can_all_be_true(observations) or has_loop(observations, observations.size)
      }
    } by {
      last_fits_or_closes_loop(observations, history)
    }
  }
}

// Observations that can all be true allow any order of two features that no chain rules out.
pub proof fn only_chains_rule_out(observations: [Observation], older: Str, younger: Str) {
  require observations.size <= Size.max_items() and can_all_be_true(observations)
  require older.size <= Size.max_items() and younger.size <= Size.max_items()
  claim allows_order(observations, older, younger)
    or has_chain(observations, younger, older, observations.size)

  prove every history: History {
    if history.fits(observations) {
      allows_order(observations, older, younger)
        or has_chain(observations, younger, older, observations.size)
    }
  } by {
    gap = max(1, history.age(older) - history.age(younger))
    gap_can_widen(observations, history, older, younger, gap)
  }
}
