// What ties prove, and when they're cited. Their part in conflicts is in conflicts.tests.
import server/scenarios { CommandResult, run_command, write_file }
import ./age_order { ask, outcrop_book }
import ./field_file
import ./main { with_tool }
import ./observation { Observation }
import ./surveys { sections, tied_boreholes }

test "order carries across a tie in both directions, until it's withdrawn" {
  var book = field_file.parse(sections)
  expect ask(book, "limestone", "shale") == "older by S1 T1 N2"
  expect ask(book, "coal", "sandstone") == "younger by N1 T1 S2"
  expect ask(book, "north ash", "coal") == "older by T1 S2"
  expect ask(book, "north ash", "limestone") == "younger by S1 T1"
  book.withdraw("T1")
  expect ask(book, "limestone", "shale") == "undetermined"
  expect ask(book, "north ash", "south ash") == "undetermined"
}

test "the same age is cited by the fewest ties, from the first feature to the second" {
  var book = field_file.parse(sections)
  book.add(Observation("T2", "west ash", :correlates, "south ash"))
  expect ask(book, "north ash", "west ash") == "same age by T1 T2"
  expect ask(book, "west ash", "north ash") == "same age by T2 T1"
  book.add(Observation("T3", "west ash", :correlates, "north ash"))
  expect ask(book, "north ash", "west ash") == "same age by T3"
  book.add(Observation("T4", "west ash", :correlates, "west ash"))
  expect ask(book, "west ash", "west ash") == "same"
}

test "contacts alone are cited if they prove the order, and otherwise the fewest observations" {
  var book = outcrop_book()
  book.add(Observation("S2", "lava", :overlies, "granite"))
  book.add(Observation("T1", "lava", :correlates, "dike"))
  expect ask(book, "granite", "dike") == "older by I1 S1 C1"
  expect ask(book, "dike", "granite") == "younger by I1 S1 C1"

  // Once a tie is needed, two of them are as good as one.
  book.add(Observation("T2", "gneiss", :correlates, "granite"))
  expect ask(book, "gneiss", "dike") == "older by T2 S2 T1"
  book.withdraw("S1")
  expect ask(book, "granite", "dike") == "older by S2 T1"
}

test "beds under one ash, or between the same two, aren't the same age" {
  var book = field_file.parse(sections)
  expect ask(book, "sandstone", "limestone") == "undetermined"
  book.add(Observation("N3", "north tuff", :overlies, "shale"))
  book.add(Observation("S3", "south tuff", :overlies, "coal"))
  book.add(Observation("T2", "north tuff", :correlates, "south tuff"))
  expect ask(book, "shale", "coal") == "undetermined"
}

test "order carries across a tie, which is cited as it was written" with scenarios {
  stdout = """
    shale is younger than limestone.
      S1: south ash overlies limestone (superposition: limestone is older)
      T1: north ash correlates south ash (correlation: same age)
      N2: shale overlies north ash (superposition: north ash is older)

    """

  with_tool(() => {
    write_file("site", sections)
    expect run_command("compare site shale limestone") == CommandResult { stdout }
    expect run_command("compare site sandstone limestone") == CommandResult {
      stdout: "Undetermined: the observations don't put sandstone and limestone in order.\n",
    }
  })
}

test "features that standing ties join are the same age" with scenarios {
  text = """
    T1: ash1 correlates ash2
    T2: ash2 correlates ash3
    T3: ash4 correlates ash3
    T4: ash4 correlates ash1
    S1: ash1 overlies clay
    withdraw T4
    """

  stdout = """
    Withdrawn: T4
    ash4 is the same age as ash1.
      T3: ash4 correlates ash3 (correlation: same age)
      T2: ash2 correlates ash3 (correlation: same age)
      T1: ash1 correlates ash2 (correlation: same age)

    """

  with_tool(() => {
    write_file("site", text)
    expect run_command("compare site ash4 ash1") == CommandResult { stdout }
  })
}

test "contacts are cited even where a tie would be shorter" with scenarios {
  text = """
    S1: sandstone overlies conglomerate
    S2: shale overlies sandstone
    C1: dike cuts shale
    S3: lava overlies conglomerate
    T1: lava correlates dike
    """

  stdout = """
    conglomerate is older than dike.
      S1: sandstone overlies conglomerate (superposition: conglomerate is older)
      S2: shale overlies sandstone (superposition: sandstone is older)
      C1: dike cuts shale (crosscutting: shale is older)

    """

  with_tool(() => {
    write_file("site", text)
    expect run_command("compare site conglomerate dike") == CommandResult { stdout }
  })
}

test "ties alone never conflict, and each is counted" with scenarios {
  text = """
    T1: a correlates b
    T2: b correlates c
    T3: c correlates a
    T4: a correlates a
    T5: b correlates a
    S1: d overlies a
    """

  with_tool(() => {
    write_file("site", text)
    expect run_command("check site") == CommandResult { stdout: "No conflict in 6 observations.\n" }
    expect run_command("compare site a a")
      == CommandResult { stdout: "a is neither older nor younger than itself.\n" }
    write_file("ash", "T1: ash correlates ash\nS1: coal overlies ash\n")
    expect run_command("compare ash ash ash")
      == CommandResult { stdout: "ash is neither older nor younger than itself.\n" }
  })
}

test "boreholes that are tied at their ends only order the beds that a chain joins" with scenarios {
  stdout = """
    3-3 is younger than 1-1.
      T2-1: 2-1 correlates 1-1 (correlation: same age)
      T3-1: 3-1 correlates 2-1 (correlation: same age)
      S3-2: 3-2 overlies 3-1 (superposition: 3-1 is older)
      S3-3: 3-3 overlies 3-2 (superposition: 3-2 is older)

    """

  with_tool(() => {
    write_file("row", tied_boreholes(holes: 3, beds: 5, gap: 4))
    expect run_command("compare row 3-3 1-1") == CommandResult { stdout }
    expect run_command("compare row 3-4 2-2") == CommandResult {
      stdout: "Undetermined: the observations don't put 3-4 and 2-2 in order.\n",
    }
  })
}
