pub fn two_observations() -> Notebook {
  var notebook = Notebook()
  notebook.add(Observation("S1", "shale", :overlies, "sandstone"))
  notebook.add(Observation("C1", "dike", :cuts, "shale"))
  notebook
}

pub fn standing_labels(notebook: Notebook) -> List<Text> {
  notebook.standing().map(seen => seen.label)
}

test "an observation that contradicts or repeats another is kept" {
  var notebook = two_observations()
  notebook.add(Observation("S2", "sandstone", :overlies, "shale"))
  notebook.add(Observation("S3", "shale", :overlies, "sandstone"))
  expect standing_labels(notebook) == ["S1", "C1", "S2", "S3"]
}
