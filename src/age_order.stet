// The order of age that a notebook's observations give, or the conflict that rules one out.
part proofs/age_order

import ./evidence { can_all_be_true, is_chain, is_drawn_from, is_loop }
import ./network { Link, Network }
import ./notebook { Notebook }
import ./observation { Observation }

// A snapshot, so build another after adding or withdrawing an observation.
pub type AgeOrder {
  // Those that stood when it was built. Each is the link that has the same position.
  pub readonly observations: List<Observation>,
  numbers: Map<Text, Size>,
  links: Network,
}
  claim is_numbering(@numbers) and @links.feature_count == @numbers.size
  claim mirrors(@observations, @numbers, @links.links)

// Observations that can't all be true. Each one's younger feature is the next one's older feature,
// and the last leads back to the first.
pub data Conflict { observations: List<Observation> }

pub Conflict is Shown {
  fn text(self) -> Text {
    "a contradiction in {@observations.map(seen => seen.label).join(", ")}"
  }
}

// Fails with a smallest Conflict if the observations that stand can't all be true.
pub fn AgeOrder.new(notebook: Notebook) -> AgeOrder {
  spec standing = notebook.standing()

  claim if succeeds { result.observations == standing }
  claim if succeeds {
    every name: Text {
      result.has_feature(name) == is_named_in(name, notebook.observations)
    }
  }

  // A conflict is made of observations that stand, and it really contradicts itself.
  claim if fails conflict {
    is_drawn_from(conflict.observations, standing)
      and is_loop(conflict.observations)
      and not can_all_be_true(conflict.observations)
  }

  // No loop goes unreported, and none is shorter than the one that's reported.
  claim every other: List<Observation> {
    if is_drawn_from(other, standing) and is_loop(other) {
      fails conflict and conflict.observations.size <= other.size
    }
  }

  observations = notebook.standing()
  numbers = number_features(notebook.observations)
  links = Network(numbers.size, observations.map(seen => link_of(seen, numbers)))
  prove mirrors(observations, numbers, links.links)
  found = links.shortest_loop()
  prove every other: List<Observation> {
    if is_drawn_from(other, observations) and is_loop(other) {
      found is some(chain) and chain.size <= other.size
    }
  } by {
    chain_has_links(observations, numbers, links.links, other, other[0].older(), other[0].older())
  }

  if found is some(chain) {
    cited = cite(observations, chain)
    proof links_have_chain(
      observations,
      numbers,
      links.links,
      chain,
      cited,
      cited[0].older(),
      cited[0].older(),
    )
    proof evidence.loop_is_impossible(cited)
    fail Conflict { observations: cited }
  }

  AgeOrder { observations, numbers, links }
}

// Whether any observation names this feature, even one that has been withdrawn.
pub fn AgeOrder.has_feature(self, name: Str) -> Bool { @numbers.has(name) }

pub spec fn is_named_in(name: Str, observations: [Observation]) -> Bool {
  any seen in observations { seen.subject == name or seen.object == name }
}

fn number_features(observations: [Observation]) -> Map<Text, Size> {
  claim is_numbering(result)
  claim every name: Text { result.has(name) == is_named_in(name, observations) }

  var numbers = Map<Text, Size>()
  for at, seen in observations {
    invariant is_numbering(numbers)
    invariant every name: Text { numbers.has(name) == is_named_in(name, observations[..at]) }

    _ = numbers.get_or_insert(seen.older(), numbers.size)
    _ = numbers.get_or_insert(seen.younger(), numbers.size)
  }

  numbers
}

fn link_of(seen: Observation, numbers: Map<Text, Size>) -> Link {
  Link { older: numbers[seen.older()], younger: numbers[seen.younger()] }
}

fn cite(observations: [Observation], chain: [Size]) -> List<Observation> {
  chain.map(number => observations[number])
}
