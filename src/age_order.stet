// The order of age that a notebook's observations give, or the conflict that rules one out.
part proofs/age_order

import ./chains { Link, Ties }
import ./evidence {
  History, allows_order, can_all_be_true, has_contact, has_tie, is_chain, is_drawn_from, is_loop,
}
import ./loops
import ./network { Network }
import ./notebook { Notebook }
import ./observation { Observation }

// A snapshot, so build another after adding or withdrawing an observation.
pub type AgeOrder {
  // Those that stood when it was built. Each contact has a link, and each tie has one each way.
  pub readonly observations: List<Observation>,
  numbers: Map<Text, Size>,
  network: Network,
}
  claim is_numbering(@numbers) and @network.feature_count == @numbers.size
  claim mirrors(@observations, @numbers, @network.links)
  claim can_all_be_true(@observations)

// Observations that can't all be true. They run around a loop from older to younger, crossing each
// tie in either direction, and the last leads back to the first. If there are ties, the earliest
// in the notebook comes first.
pub data Conflict { observations: List<Observation> }

pub Conflict is Shown {
  fn text(self) -> Text {
    "a contradiction in {@observations.map(seen => seen.label).join(", ")}"
  }
}

// How the first feature's age compares with the second's. The observations that prove an order run
// from the older of the two to the younger. The ties that prove the same age run from the first.
pub type Answer =
  | older(List<Observation>)
  | younger(List<Observation>)
  | same_age(List<Observation>)
  | undetermined
  | same_feature

pub data UnknownFeature { name: Text }

pub UnknownFeature is Shown {
  fn text(self) -> Text { "no observation names the feature \"{@name}\"" }
}

// Fails with a smallest Conflict if the observations that stand can't all be true.
pub fn AgeOrder.new(notebook: Notebook) -> AgeOrder fails Conflict {
  spec standing = notebook.standing()

  claim if succeeds { result.observations == standing }
  claim if succeeds {
    every name: Text {
      result.has_feature(name) == is_named_in(name, notebook.observations)
    }
  }

  // A conflict is made of observations that stand, and it really contradicts itself.
  claim if fails conflict {
    is_drawn_from(conflict.observations, standing)
      and is_loop(conflict.observations)
      and not can_all_be_true(conflict.observations)
  }

  claim if fails conflict { starts_with_first_tie(conflict.observations, standing) }

  // Any set that can't all be true, of whatever shape, brings a conflict that's no larger.
  claim every other: List<Observation> {
    if is_drawn_from(other, standing) and not can_all_be_true(other) {
      fails conflict and conflict.observations.size <= other.size
    }
  }

  // There's an order exactly when the observations can all be true.
  claim succeeds == can_all_be_true(standing)

  observations = notebook.standing()
  numbers = number_features(notebook.observations)
  network = Network(numbers.size, links_of(observations, numbers))
  found = loops.shortest(network)
  prove every other: List<Observation> {
    if is_drawn_from(other, observations) and is_loop(other) {
      found is some(chain) and chain.size <= other.size
    }
  } by {
    loop_has_links(observations, numbers, network.links, other)
  }

  prove every other: List<Observation> {
    if is_drawn_from(other, observations) and not can_all_be_true(other) {
      found is some(chain) and chain.size <= other.size
    }
  } by {
    evidence.only_loops_are_impossible(other)
  }

  if found is some(shortest) {
    chain = loops.turn_to_start(network, shortest)
    cited = cite(observations, network.links, chain)
    proof links_have_loop(observations, numbers, network.links, chain, cited)
    proof evidence.loop_is_impossible(cited)
    fail Conflict { observations: cited }
  }

  AgeOrder { observations, numbers, network }
}

// If `cited` has ties, it starts with one, and the others come no earlier in `observations`.
pub spec fn starts_with_first_tie(cited: [Observation], observations: [Observation]) -> Bool {
  every seen in cited {
    if seen.is_tie() {
      cited[0].is_tie() and any at in 0..observations.size {
        observations[at] == cited[0] and observations[at..].has(seen)
      }
    }
  }
}

// Whether any observation names this feature, even one that has been withdrawn.
pub fn AgeOrder.has_feature(self, name: Str) -> Bool { @numbers.has(name) }

// Says how the age of `first` compares with that of `second`. It cites no tie if contacts alone
// will prove the answer, and otherwise as few observations as it can.
pub fn AgeOrder.compare(self, first: Str, second: Str) -> Answer fails UnknownFeature {
  claim succeeds == (@has_feature(first) and @has_feature(second))
  claim if succeeds {
    match result {
      :older(cited) => has_contact(cited) and @is_best_proof(cited, first, second)
      :younger(cited) => has_contact(cited) and @is_best_proof(cited, second, first)
      :same_age(cited) => not has_contact(cited) and @is_best_proof(cited, first, second)
      :undetermined =>
        first != second and @has_no_chain(first, second) and @has_no_chain(second, first)
      :same_feature => first == second
    }
  }

  // Nobody is given an answer that could be wrong while the observations cited are right.
  claim every history: History {
    if succeeds {
      match result {
        :older(cited) => if history.fits(cited) { history.age(first) > history.age(second) }
        :younger(cited) => if history.fits(cited) { history.age(first) < history.age(second) }
        :same_age(cited) => if history.fits(cited) { history.age(first) == history.age(second) }
        :undetermined | :same_feature => true
      }
    }
  }

  // An order only rests on a tie if the contacts alone would allow the opposite order.
  claim if succeeds {
    match result {
      :older(cited) => if has_tie(cited) { allows_order(@contacts(), second, first) }
      :younger(cited) => if has_tie(cited) { allows_order(@contacts(), first, second) }
      :same_age(_) | :undetermined | :same_feature => true
    }
  }

  // Two features are the same age exactly when ties join them, and nothing else makes them so.
  claim if succeeds {
    (result is :same_age(_)) == (first != second and @are_tied(first, second))
  }

  // It's undetermined exactly when the observations allow both orders.
  claim if succeeds {
    (result is :undetermined)
      == (allows_order(@observations, first, second) and allows_order(@observations, second, first))
  }

  if not @has_feature(first) { fail UnknownFeature { name: first } }
  if not @has_feature(second) { fail UnknownFeature { name: second } }
  if first == second { return :same_feature }

  prove every ties: List<Observation>, history: History {
    if is_chain(ties, first, second) and not has_contact(ties) and history.fits(ties) {
      history.age(first) == history.age(second)
    }
  } by {
    evidence.chain_dates_its_ends(ties, first, second, history)
  }

  // There's no conflict, so if ties join two features, no chain between them has a contact.
  if @chain_between(first, second) is some(cited) {
    return if cited.all(seen => seen.is_tie()) { :same_age(cited) } else { :older(cited) }
  }

  // With no chain that way, the second could be the older, so ties alone don't lead back either.
  proof evidence.only_chains_rule_out(@observations, second, first)
  if @chain_between(second, first) is some(cited) { return :younger(cited) }

  // With no chain either way, neither order is ruled out.
  proof evidence.only_chains_rule_out(@observations, first, second)
  :undetermined
}

// `cited` is a chain of these observations. If it has a tie then so has every other, and none is
// shorter. If it has no tie, any that's shorter has one.
pub spec fn AgeOrder.is_best_proof(self, cited: [Observation], from: Str, to: Str) -> Bool {
  is_drawn_from(cited, @observations)
    and is_chain(cited, from, to)
    and every other: List<Observation> {
      if is_drawn_from(other, @observations) and is_chain(other, from, to) {
        if has_tie(cited) {
          has_tie(other) and cited.size <= other.size
        } else {
          has_tie(other) or cited.size <= other.size
        }
      }
    }
}

pub spec fn AgeOrder.contacts(self) -> [Observation] {
  @observations.filter(seen => not seen.is_tie())
}

pub spec fn AgeOrder.are_tied(self, first: Str, second: Str) -> Bool {
  any ties: List<Observation> {
    is_drawn_from(ties, @observations) and is_chain(ties, first, second) and not has_contact(ties)
  }
}

pub spec fn AgeOrder.has_no_chain(self, older: Str, younger: Str) -> Bool {
  every chain: List<Observation> {
    not (is_drawn_from(chain, @observations) and is_chain(chain, older, younger))
  }
}

// A tie is a judgment and a contact was seen, so a chain of contacts is cited even if it's longer.
fn AgeOrder.chain_between(self, from: Str, to: Str) -> List<Observation>? {
  require @has_feature(from) and @has_feature(to) and from != to
  claim if result is some(cited) {
    @is_best_proof(cited, from, to)
  } else {
    @has_no_chain(from, to)
  }

  claim every history: History {
    if result is some(cited) and history.fits(cited) {
      if has_contact(cited) {
        history.age(from) > history.age(to)
      } else {
        history.age(from) == history.age(to)
      }
    }
  }

  claim if result is not none { not allows_order(@observations, to, from) }
  claim if result is some(cited) and has_tie(cited) { allows_order(@contacts(), to, from) }

  // A tie is only cited if there's no chain of contacts, and then they allow the other order.
  proof evidence.only_chains_rule_out(@contacts(), to, from)

  prove every cited: List<Observation>, history: History {
    if is_chain(cited, from, to) and history.fits(cited) {
      if has_contact(cited) {
        history.age(from) > history.age(to)
      } else {
        history.age(from) == history.age(to)
      }
    }
  } by {
    evidence.chain_dates_its_ends(cited, from, to, history)
  }

  shortest = try @shortest_chain(from, to, :contacts_and_ties)
  if not shortest.any(seen => seen.is_tie()) { return shortest }
  @shortest_chain(from, to, :contacts_only) else shortest
}

// Which observations a chain may cite.
type Citable = contacts_only | contacts_and_ties

spec fn AgeOrder.is_chain_with(
  self,
  citable: Citable,
  chain: [Observation],
  from: Str,
  to: Str,
) -> Bool {
  is_drawn_from(chain, @observations)
    and is_chain(chain, from, to)
    and if citable is :contacts_only { not has_tie(chain) }
}

fn AgeOrder.shortest_chain(self, from: Str, to: Str, citable: Citable) -> List<Observation>? {
  require @has_feature(from) and @has_feature(to) and from != to
  claim if result is some(cited) { @is_chain_with(citable, cited, from, to) }
  claim every other: List<Observation> {
    if @is_chain_with(citable, other, from, to) {
      result is some(cited) and cited.size <= other.size
    }
  }

  ties: Ties = if citable is :contacts_only { :no_ties } else { :every_tie }
  found = @network.shortest_chain(@numbers[from], @numbers[to], ties)
  prove every other: List<Observation> {
    if @is_chain_with(citable, other, from, to) {
      found is some(chain) and chain.size <= other.size
    }
  } by {
    chain_has_links(@observations, @numbers, @network.links, other, from, to)
  }

  chain = try found
  cited = cite(@observations, @network.links, chain)
  proof links_have_chain(@observations, @numbers, @network.links, chain, cited, from, to)
  cited
}

pub spec fn is_named_in(name: Str, observations: [Observation]) -> Bool {
  any seen in observations { seen.subject == name or seen.object == name }
}

fn number_features(observations: [Observation]) -> Map<Text, Size> {
  claim is_numbering(result)
  claim every name: Text { result.has(name) == is_named_in(name, observations) }

  var numbers = Map<Text, Size>()
  for at, seen in observations {
    invariant every name: Text { numbers.has(name) == is_named_in(name, observations[..at]) }

    _ = numbers.get_or_insert(seen.object, numbers.size)
    _ = numbers.get_or_insert(seen.subject, numbers.size)
  }

  numbers
}

fn links_of(observations: [Observation], numbers: Map<Text, Size>) -> List<Link> {
  claim mirrors(observations, numbers, result)

  var links = List<Link>()
  links.reserve(observations.size)
  for source, seen in observations {
    (older, younger, is_tie) = (numbers[seen.object], numbers[seen.subject], seen.is_tie())
    links.push(Link { older, younger, is_tie, source })
    if is_tie {
      links.push(Link { older: younger, younger: older, is_tie, source })
    }
  }

  links
}

fn cite(observations: [Observation], links: [Link], chain: [Size]) -> List<Observation> {
  chain.map(number => observations[links[number].source])
}
