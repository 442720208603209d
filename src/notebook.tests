fn two_observations() -> Notebook {
  var notebook = Notebook()
  notebook.add(Observation("S1", "shale", :overlies, "sandstone"))
  notebook.add(Observation("C1", "dike", :cuts, "shale"))
  notebook
}

fn Notebook.standing_labels(self) -> List<Text> { @standing().map(seen => seen.label) }

test "an observation that contradicts or repeats another is kept" {
  var notebook = two_observations()
  notebook.add(Observation("S2", "sandstone", :overlies, "shale"))
  notebook.add(Observation("S3", "shale", :overlies, "sandstone"))
  expect notebook.standing_labels() == ["S1", "C1", "S2", "S3"]
}

test "a label can't be used twice" {
  var notebook = two_observations()
  expect notebook.add(Observation("S1", "vein", :cuts, "dike")) fails LabelInUse { label: "S1" }
  expect notebook == two_observations()
}

test "withdrawing takes away one observation, and its label stays in use" {
  var notebook = two_observations()
  for _ in 0..2 {
    notebook.withdraw("S1")
    expect notebook.standing_labels() == ["C1"]
  }

  expect notebook.add(Observation("S1", "vein", :cuts, "dike")) fails LabelInUse { label: "S1" }
}

test "an unknown label can't be withdrawn" {
  var notebook = two_observations()
  expect notebook.withdraw("s1") fails UnknownLabel { label: "s1" }
  expect notebook == two_observations()
}
