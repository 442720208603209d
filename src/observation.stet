// What a geologist saw or judged in the field, and what that says about age.

// How two features are related, and the principle that dates them.
pub table Relation | principle: Str {
  overlies         | "superposition"
  cuts             | "crosscutting"
  encloses         | "inclusion"
  correlates       | "correlation"
}

// Reads as a sentence, such as "C1: dike cuts shale". Labels and names are compared exactly.
pub data Observation { label: Text, subject: Text, relation: Relation, object: Text }

pub fn Observation.new(label: Str, subject: Str, relation: Relation, object: Str) -> Observation {
  Observation { label, subject, relation, object }
}

// A tie says that its two features are the same age. Any other observation is a contact, and only
// a contact has an older feature and a younger one.
pub fn Observation.is_tie(self) -> Bool { @relation is :correlates }

// The layer on top, the crack or vein, or the rock around a fragment. Each contact is worded so
// that this is its subject.
pub fn Observation.younger(self) -> Str {
  require not @is_tie()

  @subject
}

// The layer below, the rock that was cut, or the fragment.
pub fn Observation.older(self) -> Str {
  require not @is_tie()

  @object
}

pub Observation is Shown {
  fn text(self) -> Text { "{@label}: {@subject} {@relation.name} {@object}" }
}

test "a layer is younger than the one that it lies on" {
  seen = Observation("S1", "shale", :overlies, "sandstone")
  expect seen.younger() == "shale" and seen.older() == "sandstone"
}

test "a vein is younger than what it cuts" {
  seen = Observation("C1", "vein", :cuts, "shale")
  expect seen.younger() == "vein" and seen.older() == "shale"
}

test "a fragment is older than the rock that encloses it" {
  seen = Observation("I1", "conglomerate", :encloses, "pebble")
  expect seen.younger() == "conglomerate" and seen.older() == "pebble"
}

expect Relation.all.filter(relation => Observation("A", "a", relation, "b").is_tie())
  == [Relation.correlates]

expect "{Observation("C1", "dike", :cuts, "shale")}" == "C1: dike cuts shale"
