// Observations that can't all be true bring a smallest conflict, and no ages.
import server/scenarios { CommandResult, read_file, run_command, write_file }
import ./age_order { conflict_in, notebook_of, outcrop_book }
import ./field_file
import ./main { with_outcrops, with_tool }
import ./notebook { Notebook }
import ./observation { Observation, Relation }
import ./surveys { muddle, outcrop, tied_boreholes }

test "observations that fit together have no conflict" {
  expect conflict_in(Notebook()) is none
  expect conflict_in(outcrop_book()) is none
}

test "a feature that cuts itself is a conflict of one" {
  expect conflict_in(notebook_of([("C1", "dike", :cuts, "dike")])) == "C1"
}

test "the smallest conflict comes first, and each withdrawal shows the next" {
  var book = outcrop_book()
  book.add(Observation("C3", "granite", :cuts, "dike"))
  book.add(Observation("I2", "conglomerate", :encloses, "vein"))
  expect conflict_in(book) == "C2 I2"
  book.withdraw("I2")
  expect conflict_in(book) == "C1 C3 I1 S1"
  book.withdraw("S1")
  expect conflict_in(book) is none
}

test "a conflict remains while a second observation says the same thing" {
  var book = notebook_of([
    ("S1", "shale", :overlies, "chalk"),
    ("S2", "shale", :overlies, "chalk"),
    ("S3", "chalk", :overlies, "shale"),
  ])

  expect conflict_in(book) == "S1 S3"
  book.withdraw("S1")
  expect conflict_in(book) == "S2 S3"
}

test "a contact between two tied features is a conflict of two" {
  (first, second) = each(("a", "b"), ("b", "a"))
  book = notebook_of([("S1", "a", :overlies, "b"), ("T1", first, :correlates, second)])
  expect conflict_in(book) == "S1 T1"
}

test "among many boreholes, the smallest conflict is found with several mistakes or with one" {
  var book = field_file.parse(tied_boreholes(holes: 20, beds: 5))
  relation: Relation = each(:overlies, :correlates)
  book.add(Observation("X1", "20-1", relation, "20-5"))
  book.add(Observation("X2", "1-1", relation, "1-4"))
  book.add(Observation("X3", "9-2", relation, "9-4"))
  expect conflict_in(book) == "S9-3 S9-4 X3"
  book.withdraw("X3")
  expect conflict_in(book) == "S1-2 S1-3 S1-4 X2"
  book.withdraw("X2")
  expect conflict_in(book) == "S20-2 S20-3 S20-4 S20-5 X1"
}

const small_conflict = """
  Conflict: these 2 observations can't all be true.
    C2: vein cuts conglomerate (crosscutting: conglomerate is older)
    I2: conglomerate encloses vein (inclusion: vein is older)

  """

pub const remaining_conflict = """
  Withdrawn: I2
  Conflict: these 4 observations can't all be true.
    I1: conglomerate encloses granite (inclusion: granite is older)
    S1: shale overlies conglomerate (superposition: conglomerate is older)
    C1: basalt dike cuts shale (crosscutting: shale is older)
    C3: granite cuts basalt dike (crosscutting: basalt dike is older)

  """

pub const two_cuts = """
  Conflict: these 2 observations can't all be true.
    A: a cuts b (crosscutting: b is older)
    B: b cuts a (crosscutting: a is older)

  """

test "check says when there's no conflict" with scenarios {
  with_tool(() => {
    expect run_command("check outcrop")
      == CommandResult { stdout: "No conflict in 4 observations.\n" }
    write_file("empty", "")
    expect run_command("check empty")
      == CommandResult { stdout: "No conflict in 0 observations.\n" }
  })
}

test "check reports the smallest conflict that remains, and leaves the file alone" with scenarios {
  with_tool(() => {
    expect run_command("check muddle") == CommandResult { exit_code: 1, stdout: small_conflict }
    expect run_command("check muddle --withdraw I2")
      == CommandResult { exit_code: 1, stdout: remaining_conflict }
    expect run_command("check muddle -w I2 -w C3")
      == CommandResult { stdout: "Withdrawn: I2, C3\nNo conflict in 4 observations.\n" }
    expect read_file("muddle") == muddle
  })
}

test "a conflict of one observation" with scenarios {
  with_tool(() => {
    write_file("slip", "A: x cuts x")
    stdout = "Conflict: this observation can't be true.\n  A: x cuts x (crosscutting: x is older)\n"
    expect run_command("check slip") == CommandResult { exit_code: 1, stdout }
  })
}

test "a conflict of one comes before a conflict of two" with scenarios {
  stdout = """
    Conflict: this observation can't be true.
      C1: dike cuts dike (crosscutting: dike is older)

    """

  with_tool(() => {
    write_file("site", "S1: shale overlies chalk\nS2: chalk overlies shale\nC1: dike cuts dike\n")
    expect run_command("check site") == CommandResult { exit_code: 1, stdout }
  })
}

test "compare gives no ages while there's a conflict, even elsewhere" with scenarios {
  with_tool(() => {
    write_file("more", muddle + "S2: till overlies gravel")
    expect run_command("compare more gravel till")
      == CommandResult { exit_code: 1, stdout: small_conflict }
    write_file(
      "road",
      outcrop + "C3: granite cuts \"basalt dike\"  # poorly exposed\nS2: till overlies gravel\n",
    )
    expect run_command("compare road gravel till")
      == CommandResult { exit_code: 1, stdout: remaining_conflict.trim_prefix("Withdrawn: I2\n") }
  })
}

test "ties that cross are a conflict, until one is withdrawn" with scenarios {
  text = """
    N1: "north coal" overlies "north ash"
    S1: "south ash" overlies "south coal"
    S2: "south coal" overlies limestone
    T1: "north ash" correlates "south ash"
    T2: "north coal" correlates "south coal"
    """

  around = """
      N1: north coal overlies north ash (superposition: north ash is older)
      T2: north coal correlates south coal (correlation: same age)
      S1: south ash overlies south coal (superposition: south coal is older)

    """

  with_tool(() => {
    write_file("site", text)
    stdout = "Conflict: these 4 observations can't all be true.\n"
      + "  T1: north ash correlates south ash (correlation: same age)\n{around}"
    expect run_command("check site") == CommandResult { exit_code: 1, stdout }
    expect run_command("compare site 'north ash' 'south ash' --withdraw T1")
      == CommandResult { stdout: "Withdrawn: T1\nnorth ash is older than south ash.\n{around}" }
  })
}

test "the smallest conflict counts ties too, and starts with its first tie" with scenarios {
  text = """
    S1: b overlies a
    T1: b correlates c
    T2: c correlates d
    T3: d correlates a
    S2: shale overlies granite
    C1: dike cuts shale
    T4: granite correlates dike
    """

  stdout = """
    Conflict: these 3 observations can't all be true.
      T4: granite correlates dike (correlation: same age)
      S2: shale overlies granite (superposition: granite is older)
      C1: dike cuts shale (crosscutting: shale is older)

    """

  with_tool(() => {
    write_file("site", text)
    expect run_command("check site") == CommandResult { exit_code: 1, stdout }
  })
}

test "of two wrong ties among boreholes, the smaller conflict comes first" with scenarios {
  smaller = """
    Conflict: these 3 observations can't all be true.
      X2: 1-2 correlates 1-4 (correlation: same age)
      S1-3: 1-3 overlies 1-2 (superposition: 1-2 is older)
      S1-4: 1-4 overlies 1-3 (superposition: 1-3 is older)

    """

  larger = """
    Withdrawn: X2
    Conflict: these 5 observations can't all be true.
      X1: 3-1 correlates 3-5 (correlation: same age)
      S3-2: 3-2 overlies 3-1 (superposition: 3-1 is older)
      S3-3: 3-3 overlies 3-2 (superposition: 3-2 is older)
      S3-4: 3-4 overlies 3-3 (superposition: 3-3 is older)
      S3-5: 3-5 overlies 3-4 (superposition: 3-4 is older)

    """

  with_tool(() => {
    mistakes = "X1: 3-1 correlates 3-5\nX2: 1-2 correlates 1-4\n"
    write_file("tops", tied_boreholes(holes: 3, beds: 5) + mistakes)
    expect run_command("check tops") == CommandResult { exit_code: 1, stdout: smaller }
    expect run_command("check tops --withdraw X2") == CommandResult { exit_code: 1, stdout: larger }
  })
}

test "one wrong tie among many boreholes is a conflict within its own" with scenarios {
  stdout = """
    Conflict: these 3 observations can't all be true.
      X1: 12-1 correlates 12-3 (correlation: same age)
      S12-2: 12-2 overlies 12-1 (superposition: 12-1 is older)
      S12-3: 12-3 overlies 12-2 (superposition: 12-2 is older)

    """

  with_tool(() => {
    write_file("tops", tied_boreholes(holes: 12, beds: 3) + "X1: 12-1 correlates 12-3\n")
    expect run_command("check tops") == CommandResult { exit_code: 1, stdout }
  })
}

test "a conflict starts with the tie from the earliest file" with scenarios {
  stdout = """
    Conflict: these 4 observations can't all be true.
      T2: coal correlates sandstone (correlation: same age)
      N1: north ash overlies sandstone (superposition: sandstone is older)
      T1: north ash correlates south ash (correlation: same age)
      S2: coal overlies south ash (superposition: south ash is older)

    """

  line = each(
    "check north.field --also guess.field --also south.field --also ties.field",
    "--also ties.field check guess.field --also south.field --also north.field",
  )

  with_outcrops(() => {
    write_file("guess.field", "T2: coal correlates sandstone\n")
    expect run_command(line) == CommandResult { exit_code: 1, stdout }
  })
}
