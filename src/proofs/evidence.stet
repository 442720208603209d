// Why only a loop can make observations impossible, and only a chain can rule out an order.
part of evidence

// The observations can all be true, with `older` older than `younger` by exactly `gap`.
spec fn allows_gap(observations: [Observation], older: Str, younger: Str, gap: Int) -> Bool {
  any history: History {
    history.fits(observations) and history.age(older) - history.age(younger) == gap
  }
}

// A feature can be made younger by any amount, along with all that its chains lead to. That widens
// the gap to any other feature.
proof fn gap_can_widen(
  observations: [Observation],
  history: History,
  older: Str,
  younger: Str,
  gap: Int,
) {
  require observations.size <= Size.max_items() and history.fits(observations)
  require older.size <= Size.max_items() and younger.size <= Size.max_items()
  require gap >= history.age(older) - history.age(younger)
  claim allows_gap(observations, older, younger, gap)
    or has_chain(observations, younger, older, observations.size)

  widens_past(observations, history, older, younger, gap, [younger], observations)
}

// Follows observations out of the features that have been reached, until none leads any further.
// It uses each just once, so no chain is longer than the list.
proof fn widens_past(
  observations: [Observation],
  history: History,
  older: Str,
  younger: Str,
  gap: Int,
  reached: [Text],
  unused: [Observation],
) {
  require unused.size <= observations.size <= Size.max_items() and history.fits(observations)
  require older.size <= Size.max_items() and younger.size <= Size.max_items()
  require gap >= history.age(older) - history.age(younger)
  require reached.has(younger) and is_drawn_from(unused, observations)
  require every name in reached {
    has_chain(observations, younger, name, observations.size - unused.size)
  }

  require every seen in observations {
    unused.has(seen) or (reached.has(seen.subject) and reached.has(seen.object))
  }

  decreases unused.size
  claim allows_gap(observations, older, younger, gap)
    or has_chain(observations, younger, older, observations.size)

  if unused.find_where(seen => leads_out(seen, reached)) is some(at) {
    seen = unused[at]
    (near, far) = if reached.has(seen.object) {
      (seen.object, seen.subject)
    } else {
      (seen.subject, seen.object)
    }

    chain_goes_on(observations, younger, near, seen, far, observations.size - unused.size)
    widens_past(observations, history, older, younger, gap, reached + [far], unused.without(at))
  } else if not reached.has(older) {
    later = history.with_younger(reached, gap - (history.age(older) - history.age(younger)))
    prove later.fits(observations)
    prove later.age(older) - later.age(younger) == gap
  }
}

spec fn leads_out(seen: Observation, reached: [Text]) -> Bool {
  reached.has(seen.object) != reached.has(seen.subject)
    and (reached.has(seen.object) or seen.is_tie())
}

proof fn chain_goes_on(
  observations: [Observation],
  from: Str,
  near: Str,
  seen: Observation,
  far: Str,
  max_size: Int,
) {
  require has_chain(observations, from, near, max_size) and max_size < Size.max_items()
  require observations.has(seen) and leads_from(seen, far) == near
  claim has_chain(observations, from, far, max_size + 1)

  prove every chain: List<Observation> {
    if is_drawn_from(chain, observations)
        and is_chain(chain, from, near)
        and chain.size <= max_size {
      has_chain(observations, from, far, max_size + 1)
    }
  } by {
    longer = chain + [seen]
    prove longer[..chain.size] == chain
  }
}

spec fn History.with_younger(self, features: [Text], amount: Int) -> History {
  decreases features.size
  claim every name: Text {
    result.age(name) == @age(name) - if features.has(name) { amount } else { 0 }
  }

  last = features.last() else return self
  rest = @with_younger(features[..features.size - 1], amount)
  if last.size > Size.max_items() { return rest }  // No feature has so long a name.
  History { ages: rest.ages.with_entry(last, Age { years: @age(last) - amount }) }
}

// A history that fits the rest can be stretched to fit the last observation too, unless a chain
// leads back against it.
proof fn last_fits_or_closes_loop(observations: [Observation], history: History) {
  require 0 < observations.size <= Size.max_items()
  require history.fits(observations[..observations.size - 1])
  claim can_all_be_true(observations) or has_loop(observations, observations.size)

  rest = observations[..observations.size - 1]
  last = observations[observations.size - 1]
  if not history.bears_out(last) {
    is_turned = last.is_tie() and history.age(last.subject) < history.age(last.object)
    (from, to) = if is_turned { (last.subject, last.object) } else { (last.object, last.subject) }
    gap = if last.is_tie() { 0 } else { 1 }
    gap_can_widen(rest, history, from, to, gap)

    prove every chain: List<Observation> {
      if is_drawn_from(chain, rest) and is_chain(chain, to, from) and chain.size <= rest.size {
        has_loop(observations, observations.size)
      }
    } by {
      chain_dates_its_ends(chain, to, from, history)
      closed = chain + [last]

      // If the chain were all ties, `last` would be a contact, or the history would bear it out.
      prove is_loop(closed)
    }
  }
}
