// A geologist's observations, and which of them have been withdrawn.
import ./observation { Observation }

pub type Notebook {
  // All that were ever added, in order, whether or not they've been withdrawn since.
  pub readonly observations: List<Observation> = [],
  pub readonly withdrawn: Set<Text> = Set(),
  labels: Set<Text> = Set(),
}
  // A label means one observation.
  claim every j in 0..@observations.size {
    every i in 0..j { @observations[i].label != @observations[j].label }
  }
  claim every seen in @observations { @labels.has(seen.label) }
  claim every label in @labels {
    any seen in @observations { seen.label == label }
  }
  claim every label in @withdrawn { @labels.has(label) }
  // No observation is ever erased or changed, and only `withdraw` stops one from counting.
  claim every method { (old @observations).is_prefix_of(@observations) }
  claim every method except [withdraw] { identical(@withdrawn, old @withdrawn) }

pub data LabelInUse { label: Text }
pub data UnknownLabel { label: Text }

pub LabelInUse is Shown {
  fn text(self) -> Text { "the label \"{@label}\" is already in use" }
}

pub UnknownLabel is Shown {
  fn text(self) -> Text { "no observation has the label \"{@label}\"" }
}

pub fn Notebook.new() -> Notebook {
  claim result.observations.is_empty() and result.withdrawn.is_empty()

  Notebook {}
}

// Adds an observation, even if it contradicts the others. A withdrawn one keeps its label.
pub fn Notebook.add(edit self, take seen: Observation) fails LabelInUse {
  claim fails == any earlier in old @observations { earlier.label == (old seen).label }
  claim if succeeds { @observations == old @observations + [old seen] }
  claim if succeeds { not @withdrawn.has((old seen).label) }
  claim if fails { identical(self, old self) }

  if @labels.has(seen.label) { fail LabelInUse { label: seen.label } }
  @labels.add(seen.label)
  @observations.push(seen)
}

// Stops one observation from counting. Withdrawing it again changes nothing.
pub fn Notebook.withdraw(edit self, label: Str) fails UnknownLabel {
  claim succeeds == any seen in @observations { seen.label == label }
  claim @observations == old @observations
  claim every other: Text {
    @withdrawn.has(other) == ((old @withdrawn).has(other) or (succeeds and other == label))
  }

  if not @labels.has(label) { fail UnknownLabel { label } }
  @withdrawn.add(label)
}

// The observations that count, in the order that they were added.
pub fn Notebook.standing(self) -> List<Observation> {
  claim every seen: Observation {
    result.has(seen) == (@observations.has(seen) and not @withdrawn.has(seen.label))
  }

  @observations.filter(seen => not @withdrawn.has(seen.label))
}
