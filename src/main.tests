// These tests run the real main on a simulated machine.
import server/scenarios { CommandResult, read_file, run_command, write_file }
import ./surveys { ash_tie, muddle, north, outcrop, sections, south, tied_boreholes }

pub const small_conflict = """
  Conflict: these 2 observations can't all be true.
    C2: vein cuts conglomerate (crosscutting: conglomerate is older)
    I2: conglomerate encloses vein (inclusion: vein is older)

  """

pub const remaining_conflict = """
  Withdrawn: I2
  Conflict: these 4 observations can't all be true.
    I1: conglomerate encloses granite (inclusion: granite is older)
    S1: shale overlies conglomerate (superposition: conglomerate is older)
    C1: basalt dike cuts shale (crosscutting: shale is older)
    C3: granite cuts basalt dike (crosscutting: basalt dike is older)

  """

pub fn with_tool(scene: fn()) {
  scenarios.run(main, autostart: false, files: [("outcrop", outcrop), ("muddle", muddle)], scene)
}

pub fn refusal(message: Str) -> CommandResult {
  CommandResult { exit_code: 2, stderr: "strata: {message}\n" }
}

pub fn with_outcrops(scene: fn()) {
  with_tool(() => {
    write_file("north.field", north)
    write_file("south.field", south)
    write_file("ties.field", ash_tie)
    scene()
  })
}

pub const two_cuts = """
  Conflict: these 2 observations can't all be true.
    A: a cuts b (crosscutting: b is older)
    B: b cuts a (crosscutting: a is older)

  """

test "check says when there's no conflict" with scenarios {
  with_tool(() => {
    expect run_command("check outcrop")
      == CommandResult { stdout: "No conflict in 4 observations.\n" }
    write_file("empty", "")
    expect run_command("check empty")
      == CommandResult { stdout: "No conflict in 0 observations.\n" }
  })
}

test "check reports the smallest conflict that remains, and leaves the file alone" with scenarios {
  with_tool(() => {
    expect run_command("check muddle") == CommandResult { exit_code: 1, stdout: small_conflict }
    expect run_command("check muddle --withdraw I2")
      == CommandResult { exit_code: 1, stdout: remaining_conflict }
    expect run_command("check muddle -w I2 -w C3")
      == CommandResult { stdout: "Withdrawn: I2, C3\nNo conflict in 4 observations.\n" }
    expect read_file("muddle") == muddle
  })
}

test "a conflict of one observation" with scenarios {
  with_tool(() => {
    write_file("slip", "A: x cuts x")
    stdout = "Conflict: this observation can't be true.\n  A: x cuts x (crosscutting: x is older)\n"
    expect run_command("check slip") == CommandResult { exit_code: 1, stdout }
  })
}

test "a conflict of one comes before a conflict of two" with scenarios {
  stdout = """
    Conflict: this observation can't be true.
      C1: dike cuts dike (crosscutting: dike is older)

    """

  with_tool(() => {
    write_file("site", "S1: shale overlies chalk\nS2: chalk overlies shale\nC1: dike cuts dike\n")
    expect run_command("check site") == CommandResult { exit_code: 1, stdout }
  })
}

test "bad input gets a message and no result" with scenarios {
  with_tool(() => {
    expect run_command("check nowhere") == refusal("\"nowhere\": no such file or folder")
    expect run_command("check outcrop -w S9") == refusal("no observation has the label \"S9\"")
    write_file("bad", outcrop + "S2: chalk above shale")
    expect run_command("check bad")
      == refusal("line 5: \"above\" isn't one of overlies, cuts, encloses, correlates")
    expect run_command("").exit_code == 2
  })
}

const granite_to_dike = """
    I1: conglomerate encloses granite (inclusion: granite is older)
    S1: shale overlies conglomerate (superposition: conglomerate is older)
    C1: basalt dike cuts shale (crosscutting: shale is older)

  """

test "compare cites its proof, whichever feature is named first" with scenarios {
  with_tool(() => {
    expect run_command("compare outcrop granite 'basalt dike'")
      == CommandResult { stdout: "granite is older than basalt dike.\n" + granite_to_dike }
    expect run_command("compare outcrop ' basalt  dike' granite")
      == CommandResult { stdout: "basalt dike is younger than granite.\n" + granite_to_dike }
  })
}

test "compare doesn't guess" with scenarios {
  with_tool(() => {
    expect run_command("compare outcrop vein shale").stdout
      == "Undetermined: the observations don't put vein and shale in order.\n"
    expect run_command("compare outcrop granite shale -w S1") == CommandResult {
      stdout: "Withdrawn: S1\nUndetermined: the observations don't put granite and shale in order.\n",
    }

    expect run_command("compare outcrop vein vein")
      == CommandResult { stdout: "vein is neither older nor younger than itself.\n" }
    expect run_command("compare outcrop vein slate")
      == refusal("no observation names the feature \"slate\"")
  })
}

test "compare gives no ages while there's a conflict, even elsewhere" with scenarios {
  with_tool(() => {
    write_file("more", muddle + "S2: till overlies gravel")
    expect run_command("compare more gravel till")
      == CommandResult { exit_code: 1, stdout: small_conflict }
    write_file(
      "road",
      outcrop + "C3: granite cuts \"basalt dike\"  # poorly exposed\nS2: till overlies gravel\n",
    )
    expect run_command("compare road gravel till")
      == CommandResult { exit_code: 1, stdout: remaining_conflict.trim_prefix("Withdrawn: I2\n") }
  })
}

test "order carries across a tie, which is cited as it was written" with scenarios {
  stdout = """
    shale is younger than limestone.
      S1: south ash overlies limestone (superposition: limestone is older)
      T1: north ash correlates south ash (correlation: same age)
      N2: shale overlies north ash (superposition: north ash is older)

    """

  with_tool(() => {
    write_file("site", sections)
    expect run_command("compare site shale limestone") == CommandResult { stdout }
    expect run_command("compare site sandstone limestone") == CommandResult {
      stdout: "Undetermined: the observations don't put sandstone and limestone in order.\n",
    }
  })
}

test "features that standing ties join are the same age" with scenarios {
  text = """
    T1: ash1 correlates ash2
    T2: ash2 correlates ash3
    T3: ash4 correlates ash3
    T4: ash4 correlates ash1
    S1: ash1 overlies clay
    withdraw T4
    """

  stdout = """
    Withdrawn: T4
    ash4 is the same age as ash1.
      T3: ash4 correlates ash3 (correlation: same age)
      T2: ash2 correlates ash3 (correlation: same age)
      T1: ash1 correlates ash2 (correlation: same age)

    """

  with_tool(() => {
    write_file("site", text)
    expect run_command("compare site ash4 ash1") == CommandResult { stdout }
  })
}

test "ties that cross are a conflict, until one is withdrawn" with scenarios {
  text = """
    N1: "north coal" overlies "north ash"
    S1: "south ash" overlies "south coal"
    S2: "south coal" overlies limestone
    T1: "north ash" correlates "south ash"
    T2: "north coal" correlates "south coal"
    """

  around = """
      N1: north coal overlies north ash (superposition: north ash is older)
      T2: north coal correlates south coal (correlation: same age)
      S1: south ash overlies south coal (superposition: south coal is older)

    """

  with_tool(() => {
    write_file("site", text)
    stdout = "Conflict: these 4 observations can't all be true.\n"
      + "  T1: north ash correlates south ash (correlation: same age)\n{around}"
    expect run_command("check site") == CommandResult { exit_code: 1, stdout }
    expect run_command("compare site 'north ash' 'south ash' --withdraw T1")
      == CommandResult { stdout: "Withdrawn: T1\nnorth ash is older than south ash.\n{around}" }
  })
}

test "the smallest conflict counts ties too, and starts with its first tie" with scenarios {
  text = """
    S1: b overlies a
    T1: b correlates c
    T2: c correlates d
    T3: d correlates a
    S2: shale overlies granite
    C1: dike cuts shale
    T4: granite correlates dike
    """

  stdout = """
    Conflict: these 3 observations can't all be true.
      T4: granite correlates dike (correlation: same age)
      S2: shale overlies granite (superposition: granite is older)
      C1: dike cuts shale (crosscutting: shale is older)

    """

  with_tool(() => {
    write_file("site", text)
    expect run_command("check site") == CommandResult { exit_code: 1, stdout }
  })
}

test "contacts are cited even where a tie would be shorter" with scenarios {
  text = """
    S1: sandstone overlies conglomerate
    S2: shale overlies sandstone
    C1: dike cuts shale
    S3: lava overlies conglomerate
    T1: lava correlates dike
    """

  stdout = """
    conglomerate is older than dike.
      S1: sandstone overlies conglomerate (superposition: conglomerate is older)
      S2: shale overlies sandstone (superposition: sandstone is older)
      C1: dike cuts shale (crosscutting: shale is older)

    """

  with_tool(() => {
    write_file("site", text)
    expect run_command("compare site conglomerate dike") == CommandResult { stdout }
  })
}

test "ties alone never conflict, and each is counted" with scenarios {
  text = """
    T1: a correlates b
    T2: b correlates c
    T3: c correlates a
    T4: a correlates a
    T5: b correlates a
    S1: d overlies a
    """

  with_tool(() => {
    write_file("site", text)
    expect run_command("check site") == CommandResult { stdout: "No conflict in 6 observations.\n" }
    expect run_command("compare site a a")
      == CommandResult { stdout: "a is neither older nor younger than itself.\n" }
    write_file("ash", "T1: ash correlates ash\nS1: coal overlies ash\n")
    expect run_command("compare ash ash ash")
      == CommandResult { stdout: "ash is neither older nor younger than itself.\n" }
  })
}

test "of two wrong ties among boreholes, the smaller conflict comes first" with scenarios {
  smaller = """
    Conflict: these 3 observations can't all be true.
      X2: 1-2 correlates 1-4 (correlation: same age)
      S1-3: 1-3 overlies 1-2 (superposition: 1-2 is older)
      S1-4: 1-4 overlies 1-3 (superposition: 1-3 is older)

    """

  larger = """
    Withdrawn: X2
    Conflict: these 5 observations can't all be true.
      X1: 3-1 correlates 3-5 (correlation: same age)
      S3-2: 3-2 overlies 3-1 (superposition: 3-1 is older)
      S3-3: 3-3 overlies 3-2 (superposition: 3-2 is older)
      S3-4: 3-4 overlies 3-3 (superposition: 3-3 is older)
      S3-5: 3-5 overlies 3-4 (superposition: 3-4 is older)

    """

  with_tool(() => {
    mistakes = "X1: 3-1 correlates 3-5\nX2: 1-2 correlates 1-4\n"
    write_file("tops", tied_boreholes(holes: 3, beds: 5) + mistakes)
    expect run_command("check tops") == CommandResult { exit_code: 1, stdout: smaller }
    expect run_command("check tops --withdraw X2") == CommandResult { exit_code: 1, stdout: larger }
  })
}

test "one wrong tie among many boreholes is a conflict within its own" with scenarios {
  stdout = """
    Conflict: these 3 observations can't all be true.
      X1: 12-1 correlates 12-3 (correlation: same age)
      S12-2: 12-2 overlies 12-1 (superposition: 12-1 is older)
      S12-3: 12-3 overlies 12-2 (superposition: 12-2 is older)

    """

  with_tool(() => {
    write_file("tops", tied_boreholes(holes: 12, beds: 3) + "X1: 12-1 correlates 12-3\n")
    expect run_command("check tops") == CommandResult { exit_code: 1, stdout }
  })
}

test "boreholes that are tied at their ends only order the beds that a chain joins" with scenarios {
  stdout = """
    3-3 is younger than 1-1.
      T2-1: 2-1 correlates 1-1 (correlation: same age)
      T3-1: 3-1 correlates 2-1 (correlation: same age)
      S3-2: 3-2 overlies 3-1 (superposition: 3-1 is older)
      S3-3: 3-3 overlies 3-2 (superposition: 3-2 is older)

    """

  with_tool(() => {
    write_file("row", tied_boreholes(holes: 3, beds: 5, gap: 4))
    expect run_command("compare row 3-3 1-1") == CommandResult { stdout }
    expect run_command("compare row 3-4 2-2") == CommandResult {
      stdout: "Undetermined: the observations don't put 3-4 and 2-2 in order.\n",
    }
  })
}
