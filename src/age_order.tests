import random
import server/scenarios { CommandResult, run_command }
import ./main { refusal, with_tool }
import ./observation { Relation }

// Each entry is a label, a subject, a relation and an object.
pub fn notebook_of(entries: [(Str, Str, Relation, Str)]) -> Notebook {
  var book = Notebook()
  for (label, subject, relation, object) in entries {
    book.add(Observation(label, subject, relation, object))
  }

  book
}

fn labels(observations: [Observation]) -> Text { observations.map(seen => seen.label).join(" ") }

pub fn conflict_in(book: Notebook) -> Text? {
  _ = AgeOrder(book) catch conflict {
    return labels(conflict.observations.sorted_by(seen => seen.label[..]))
  }

  none
}

pub fn outcrop_book() -> Notebook {
  notebook_of([
    ("I1", "conglomerate", :encloses, "granite"),
    ("S1", "shale", :overlies, "conglomerate"),
    ("C1", "dike", :cuts, "shale"),
    ("C2", "vein", :cuts, "conglomerate"),
  ])
}

pub fn ask(book: Notebook, first: Str, second: Str) -> Text {
  match AgeOrder(book).compare(first, second) {
    :older(cited) => "older by {labels(cited)}"
    :younger(cited) => "younger by {labels(cited)}"
    :same_age(cited) => "same age by {labels(cited)}"
    :undetermined => "undetermined"
    :same_feature => "same"
  }
}

test "a proof can use all three principles, and runs from the older feature to the younger" {
  expect ask(outcrop_book(), "granite", "dike") == "older by I1 S1 C1"
  expect ask(outcrop_book(), "dike", "granite") == "younger by I1 S1 C1"
  expect ask(outcrop_book(), "dike", "dike") == "same"
}

test "a direct observation is cited in place of a longer proof" {
  var book = outcrop_book()
  book.add(Observation("C3", "dike", :cuts, "granite"))
  expect ask(book, "granite", "dike") == "older by C3"
}

test "two features that are only younger than the same rock are undetermined" {
  expect ask(outcrop_book(), "vein", "dike") == "undetermined"
  expect ask(outcrop_book(), "shale", "vein") == "undetermined"
}

test "a misspelled feature is refused, and isn't called undetermined" {
  order = AgeOrder(outcrop_book())
  expect order.compare("dyke", "shale") fails UnknownFeature { name: "dyke" }
  expect order.compare("shale", "Dike") fails UnknownFeature { name: "Dike" }
  expect order.compare("dyke", "dyke") fails UnknownFeature { name: "dyke" }
}

fn conflicts_with_guess(book: Notebook, older: Str, younger: Str) -> Bool {
  var guessed = copy book
  guessed.add(Observation("guess", younger, :cuts, older))
  conflict_in(guessed) is not none
}

test "among 30 beds, a pair is undetermined when neither guess brings a conflict" (seed: u32) {
  var rng = random.new(seed), book = Notebook()
  for bed in 1..30 {
    for side in ["N", "S"] {
      book.add(Observation("{side}{bed}", "{bed}", :overlies, "{rng.below(bed)}"))
    }
  }

  order = AgeOrder(book)
  for _ in 0..5 {
    (first, second) = ("{rng.below(30)}", "{rng.below(30)}")
    ruled_out = match order.compare(first, second) {
      :undetermined => (false, false)
      :older(_) => (false, true)
      :younger(_) => (true, false)
      :same_age(_) | :same_feature => (true, true)
    }

    expect ruled_out
      == (conflicts_with_guess(book, first, second), conflicts_with_guess(book, second, first))
  }
}

const granite_to_dike = """
    I1: conglomerate encloses granite (inclusion: granite is older)
    S1: shale overlies conglomerate (superposition: conglomerate is older)
    C1: basalt dike cuts shale (crosscutting: shale is older)

  """

test "compare cites its proof, whichever feature is named first" with scenarios {
  with_tool(() => {
    expect run_command("compare outcrop granite 'basalt dike'")
      == CommandResult { stdout: "granite is older than basalt dike.\n" + granite_to_dike }
    expect run_command("compare outcrop ' basalt  dike' granite")
      == CommandResult { stdout: "basalt dike is younger than granite.\n" + granite_to_dike }
  })
}

test "compare doesn't guess" with scenarios {
  with_tool(() => {
    expect run_command("compare outcrop vein shale").stdout
      == "Undetermined: the observations don't put vein and shale in order.\n"
    expect run_command("compare outcrop granite shale -w S1") == CommandResult {
      stdout: "Withdrawn: S1\nUndetermined: the observations don't put granite and shale in order.\n",
    }

    expect run_command("compare outcrop vein vein")
      == CommandResult { stdout: "vein is neither older nor younger than itself.\n" }
    expect run_command("compare outcrop vein slate")
      == refusal("no observation names the feature \"slate\"")
  })
}
