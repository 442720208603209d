import random
import ./field_file
import ./observation { Relation }
import ./surveys { sections, tied_boreholes }

// Each entry is a label, a subject, a relation and an object.
fn notebook_of(entries: [(Str, Str, Relation, Str)]) -> Notebook {
  var book = Notebook()
  for (label, subject, relation, object) in entries {
    book.add(Observation(label, subject, relation, object))
  }

  book
}

fn labels(observations: [Observation]) -> Text { observations.map(seen => seen.label).join(" ") }

fn conflict_in(book: Notebook) -> Text? {
  _ = AgeOrder(book) catch conflict {
    return labels(conflict.observations.sorted_by(seen => seen.label[..]))
  }

  none
}

pub fn outcrop() -> Notebook {
  notebook_of([
    ("I1", "conglomerate", :encloses, "granite"),
    ("S1", "shale", :overlies, "conglomerate"),
    ("C1", "dike", :cuts, "shale"),
    ("C2", "vein", :cuts, "conglomerate"),
  ])
}

test "observations that fit together have no conflict" {
  expect conflict_in(Notebook()) is none
  expect conflict_in(outcrop()) is none
}

test "a feature that cuts itself is a conflict of one" {
  expect conflict_in(notebook_of([("C1", "dike", :cuts, "dike")])) == "C1"
}

test "the smallest conflict comes first, and each withdrawal shows the next" {
  var book = outcrop()
  book.add(Observation("C3", "granite", :cuts, "dike"))
  book.add(Observation("I2", "conglomerate", :encloses, "vein"))
  expect conflict_in(book) == "C2 I2"
  book.withdraw("I2")
  expect conflict_in(book) == "C1 C3 I1 S1"
  book.withdraw("S1")
  expect conflict_in(book) is none
}

test "a conflict remains while a second observation says the same thing" {
  var book = notebook_of([
    ("S1", "shale", :overlies, "chalk"),
    ("S2", "shale", :overlies, "chalk"),
    ("S3", "chalk", :overlies, "shale"),
  ])

  expect conflict_in(book) == "S1 S3"
  book.withdraw("S1")
  expect conflict_in(book) == "S2 S3"
}

pub fn ask(book: Notebook, first: Str, second: Str) -> Text {
  match AgeOrder(book).compare(first, second) {
    :older(cited) => "older by {labels(cited)}"
    :younger(cited) => "younger by {labels(cited)}"
    :same_age(cited) => "same age by {labels(cited)}"
    :undetermined => "undetermined"
    :same_feature => "same"
  }
}

test "a proof can use all three principles, and runs from the older feature to the younger" {
  expect ask(outcrop(), "granite", "dike") == "older by I1 S1 C1"
  expect ask(outcrop(), "dike", "granite") == "younger by I1 S1 C1"
  expect ask(outcrop(), "dike", "dike") == "same"
}

test "a direct observation is cited in place of a longer proof" {
  var book = outcrop()
  book.add(Observation("C3", "dike", :cuts, "granite"))
  expect ask(book, "granite", "dike") == "older by C3"
}

test "two features that are only younger than the same rock are undetermined" {
  expect ask(outcrop(), "vein", "dike") == "undetermined"
  expect ask(outcrop(), "shale", "vein") == "undetermined"
}

test "a misspelled feature is refused, and isn't called undetermined" {
  order = AgeOrder(outcrop())
  expect order.compare("dyke", "shale") fails UnknownFeature { name: "dyke" }
  expect order.compare("shale", "Dike") fails UnknownFeature { name: "Dike" }
  expect order.compare("dyke", "dyke") fails UnknownFeature { name: "dyke" }
}

test "order carries across a tie in both directions, until it's withdrawn" {
  var book = field_file.parse(sections)
  expect ask(book, "limestone", "shale") == "older by S1 T1 N2"
  expect ask(book, "coal", "sandstone") == "younger by N1 T1 S2"
  expect ask(book, "north ash", "coal") == "older by T1 S2"
  expect ask(book, "north ash", "limestone") == "younger by S1 T1"
  book.withdraw("T1")
  expect ask(book, "limestone", "shale") == "undetermined"
  expect ask(book, "north ash", "south ash") == "undetermined"
}

test "the same age is cited by the fewest ties, from the first feature to the second" {
  var book = field_file.parse(sections)
  book.add(Observation("T2", "west ash", :correlates, "south ash"))
  expect ask(book, "north ash", "west ash") == "same age by T1 T2"
  expect ask(book, "west ash", "north ash") == "same age by T2 T1"
  book.add(Observation("T3", "west ash", :correlates, "north ash"))
  expect ask(book, "north ash", "west ash") == "same age by T3"
  book.add(Observation("T4", "west ash", :correlates, "west ash"))
  expect ask(book, "west ash", "west ash") == "same"
}

test "contacts alone are cited if they prove the order, and otherwise the fewest observations" {
  var book = outcrop()
  book.add(Observation("S2", "lava", :overlies, "granite"))
  book.add(Observation("T1", "lava", :correlates, "dike"))
  expect ask(book, "granite", "dike") == "older by I1 S1 C1"
  expect ask(book, "dike", "granite") == "younger by I1 S1 C1"

  // Once a tie is needed, two of them are as good as one.
  book.add(Observation("T2", "gneiss", :correlates, "granite"))
  expect ask(book, "gneiss", "dike") == "older by T2 S2 T1"
  book.withdraw("S1")
  expect ask(book, "granite", "dike") == "older by S2 T1"
}

test "beds under one ash, or between the same two, aren't the same age" {
  var book = field_file.parse(sections)
  expect ask(book, "sandstone", "limestone") == "undetermined"
  book.add(Observation("N3", "north tuff", :overlies, "shale"))
  book.add(Observation("S3", "south tuff", :overlies, "coal"))
  book.add(Observation("T2", "north tuff", :correlates, "south tuff"))
  expect ask(book, "shale", "coal") == "undetermined"
}

test "a contact between two tied features is a conflict of two" {
  (first, second) = each(("a", "b"), ("b", "a"))
  book = notebook_of([("S1", "a", :overlies, "b"), ("T1", first, :correlates, second)])
  expect conflict_in(book) == "S1 T1"
}

test "among many boreholes, the smallest conflict is found with several mistakes or with one" {
  var book = field_file.parse(tied_boreholes(holes: 20, beds: 5))
  relation: Relation = each(:overlies, :correlates)
  book.add(Observation("X1", "20-1", relation, "20-5"))
  book.add(Observation("X2", "1-1", relation, "1-4"))
  book.add(Observation("X3", "9-2", relation, "9-4"))
  expect conflict_in(book) == "S9-3 S9-4 X3"
  book.withdraw("X3")
  expect conflict_in(book) == "S1-2 S1-3 S1-4 X2"
  book.withdraw("X2")
  expect conflict_in(book) == "S20-2 S20-3 S20-4 S20-5 X1"
}

fn conflicts_with_guess(book: Notebook, older: Str, younger: Str) -> Bool {
  var guessed = copy book
  guessed.add(Observation("guess", younger, :cuts, older))
  conflict_in(guessed) is not none
}

test "among 30 beds, a pair is undetermined when neither guess brings a conflict" (seed: u32) {
  var rng = random.new(seed), book = Notebook()
  for bed in 1..30 {
    for side in ["N", "S"] {
      book.add(Observation("{side}{bed}", "{bed}", :overlies, "{rng.below(bed)}"))
    }
  }

  order = AgeOrder(book)
  for _ in 0..5 {
    (first, second) = ("{rng.below(30)}", "{rng.below(30)}")
    ruled_out = match order.compare(first, second) {
      :undetermined => (false, false)
      :older(_) => (false, true)
      :younger(_) => (true, false)
      :same_age(_) | :same_feature => (true, true)
    }

    expect ruled_out
      == (conflicts_with_guess(book, first, second), conflicts_with_guess(book, second, first))
  }
}
