// Compares the library with a model that knows nothing of chains or loops. The model tries every
// order in which the features could have formed, and every subset of the observations.
import ./age_order { AgeOrder }
import ./notebook { Notebook }
import ./observation { Observation, Relation }

type Feature = a | b | c | d | e

// The features, in the order that they formed. Those in one inner list formed together.
type Timeline = List<List<Feature>>

type Sighting { subject: Feature, relation: Relation, object: Feature }

fn timelines_of(features: [Feature]) -> List<Timeline> {
  var timelines: List<Timeline> = [[]]
  for feature in features {
    var longer = List<Timeline>()
    for shorter in timelines {
      for at in 0..=shorter.size { longer.push(shorter[..at] + [[feature]] + shorter[at..]) }
      for at, together in shorter {
        longer.push(shorter[..at] + [together + [feature]] + shorter[at + 1..])
      }
    }

    timelines = longer
  }

  timelines
}

expect timelines_of(Feature.all).size == 541

fn time_of(timeline: Timeline, feature: Feature) -> Int {
  timeline.find_where(together => together.has(feature)) else panic("every feature formed")
}

fn formed_before(timeline: Timeline, first: Feature, second: Feature) -> Bool {
  time_of(timeline, first) < time_of(timeline, second)
}

fn formed_together(timeline: Timeline, first: Feature, second: Feature) -> Bool {
  time_of(timeline, first) == time_of(timeline, second)
}

fn Sighting.is_true_in(self, timeline: Timeline) -> Bool {
  match @relation {
    // A layer lying on another is the younger one, and a vein is younger than what it cuts.
    :overlies | :cuts => formed_before(timeline, @object, @subject)
    // A fragment is older than the rock enclosing it.
    :encloses => formed_before(timeline, @object, @subject)
    // A tie says that two features are the same age.
    :correlates => formed_together(timeline, @subject, @object)
  }
}

// A set of sightings has a bit for each one, and a sighting's label is its position.
type Model { sightings: List<Sighting>, standing: Int, true_in: List<(Timeline, Int)> }

fn Model.new(features: [Feature], take sightings: List<Sighting>) -> Model {
  var true_in = List<(Timeline, Int)>()
  for timeline in timelines_of(features) {
    var set = 0
    for at, sighting in sightings {
      if sighting.is_true_in(timeline) { set |= 1 << at }
    }

    true_in.push((timeline, set))
  }

  Model { standing: (1 << sightings.size) - 1, sightings, true_in }
}

fn Model.is_possible(self, set: Int) -> Bool { @true_in.any(((_, holds)) => (set & ~holds) == 0) }

fn Model.proves(self, set: Int, older: Feature, younger: Feature) -> Bool {
  @true_in.all(
    ((timeline, holds)) => (set & ~holds) != 0 or formed_before(timeline, older, younger)
  )
}

fn Model.proves_same_age(self, set: Int, first: Feature, second: Feature) -> Bool {
  @true_in.all(
    ((timeline, holds)) => (set & ~holds) != 0 or formed_together(timeline, first, second)
  )
}

fn Model.allows(self, older: Feature, younger: Feature) -> Bool {
  @true_in.any(
    ((timeline, holds)) => (@standing & ~holds) == 0 and formed_before(timeline, older, younger)
  )
}

fn Model.smallest_conflict_size(self) -> Int? {
  var sizes = List<Int>(), set = @standing
  while set > 0 {
    if not @is_possible(set) { sizes.push(Int(u64(set).count_ones())) }
    set = (set - 1) & @standing
  }

  sizes.min()
}

fn Model.observation(self, at: Int) -> Observation {
  sighting = @sightings[at]
  Observation("{at}", sighting.subject.name, sighting.relation, sighting.object.name)
}

// Expects that each cited observation stands, is unchanged and is only cited once.
fn Model.set_of(self, cited: [Observation]) -> Int {
  var set = 0
  for seen in cited {
    at = seen.label.to_int() else panic("every label is a position")
    expect seen == @observation(at) and (@standing & ~set & (1 << at)) != 0
    set |= 1 << at
  }

  set
}

fn Model.contacts(self) -> Int {
  var set = @standing
  for at, sighting in @sightings {
    if sighting.relation is :correlates { set &= ~(1 << at) }
  }

  set
}

// Expects that `cited` is taken from `allowed` and is enough, and that no fewer of those would be.
fn expect_fewest(cited: Int, allowed: Int, is_enough: fn(Int) -> Bool) {
  expect (cited & ~allowed) == 0 and is_enough(cited)
  var set = allowed
  while set > 0 {
    if u64(set).count_ones() < u64(cited).count_ones() { expect not is_enough(set) }
    set = (set - 1) & allowed
  }
}

fn Model.expect_order(self, cited: [Observation], older: Feature, younger: Feature) {
  allowed = if @proves(@contacts(), older, younger) { @contacts() } else { @standing }
  expect_fewest(@set_of(cited), allowed, set => @proves(set, older, younger))
}

fn Model.expect_same_age(self, cited: [Observation], first: Feature, second: Feature) {
  expect first != second
  ties = @standing & ~@contacts()
  expect_fewest(@set_of(cited), ties, set => @proves_same_age(set, first, second))
}

fn expect_same_answers(model: Model, order: AgeOrder) {
  expect model.is_possible(model.standing)
  named =
    Feature.all.filter(x => model.sightings.any(seen => seen.subject == x or seen.object == x))
  for first in named {
    for second in named {
      match order.compare(first.name, second.name) {
        :older(cited) => model.expect_order(cited, first, second)
        :younger(cited) => model.expect_order(cited, second, first)
        :same_age(cited) => model.expect_same_age(cited, first, second)
        :same_feature => expect first == second
        :undetermined => expect model.allows(first, second) and model.allows(second, first)
      }
    }
  }
}

// Whether these can be walked from `start` back to it, going up each contact and either way along
// each tie.
fn goes_around(cited: [Observation], start: Str) -> Bool {
  var here: Text = start
  for seen in cited {
    if seen.object == here {
      here = seen.subject
    } else if seen.subject == here and seen.relation is :correlates {
      here = seen.object
    } else {
      return false
    }
  }

  here == start
}

fn expect_listed_in_order(conflict: [Observation]) {
  expect Feature.all.any(start => goes_around(conflict, start.name))
  ties = conflict.filter(seen => seen.relation is :correlates)
  if ties.min_by(tie => tie.label.to_int() else panic("every label is a position")) is some(first) {
    expect conflict[0] == first
  }
}

// Withdraws one observation from each conflict until there's none, and then asks every question.
fn expect_agreement(features: [Feature], sightings: [Sighting], choice: u8) {
  var model = Model(features, sightings), book = Notebook()
  for at in 0..sightings.size { book.add(model.observation(at)) }
  loop {
    order = AgeOrder(book) catch conflict {
      expect not model.is_possible(model.set_of(conflict.observations))
      expect model.smallest_conflict_size() == conflict.observations.size
      expect_listed_in_order(conflict.observations)
      doubted = conflict.observations[Int(choice) % conflict.observations.size]
      book.withdraw(doubted.label)
      model.standing &= ~model.set_of([doubted])
      continue
    }

    expect_same_answers(model, order)
    return
  }
}

type Sightings = List<Sighting> where it.size <= 10

test "any observations of five features agree with the model" (sightings: Sightings, choice: u8) {
  expect_agreement(Feature.all, sightings, choice)
}

test "every way of relating four features agrees with the model" {
  features: List<Feature> = [:a, :b, :c, :d]
  var possible = List<Sighting>()
  for subject in features {
    for object in features {
      if subject != object { possible.push(Sighting { subject, relation: :cuts, object }) }
    }
  }

  for set in 0..1 << possible.size {
    var sightings = List<Sighting>()
    for at, sighting in possible {
      if (set & (1 << at)) != 0 { sightings.push(sighting) }
    }

    expect_agreement(features, sightings, u8(set % 251))
  }
}

test "every way of tying or ordering each pair of four features agrees with the model" {
  features: List<Feature> = [:a, :b, :c, :d]
  pairs: List<(Feature, Feature)> = [(:a, :b), (:c, :a), (:a, :d), (:b, :c), (:d, :b), (:c, :d)]
  for ways in 0..1 << (2 * pairs.size) {
    var sightings = List<Sighting>()
    for at, (first, second) in pairs {
      match (ways >> (2 * at)) & 3 {
        0 => sightings.push(Sighting { subject: first, relation: :cuts, object: second })
        1 => sightings.push(Sighting { subject: second, relation: :cuts, object: first })
        2 => sightings.push(Sighting { subject: first, relation: :correlates, object: second })
        else => {}
      }
    }

    expect_agreement(features, sightings, u8(ways % 251))
  }
}
