// These tests run the real main on a simulated machine.
import server/scenarios { CommandResult, read_file, run_command, write_file }
import ./observation { Relation }
import ./surveys { ash_tie, muddle, north, outcrop, sections, south, tied_boreholes }

const small_conflict = """
  Conflict: these 2 observations can't all be true.
    C2: vein cuts conglomerate (crosscutting: conglomerate is older)
    I2: conglomerate encloses vein (inclusion: vein is older)

  """

const remaining_conflict = """
  Withdrawn: I2
  Conflict: these 4 observations can't all be true.
    I1: conglomerate encloses granite (inclusion: granite is older)
    S1: shale overlies conglomerate (superposition: conglomerate is older)
    C1: basalt dike cuts shale (crosscutting: shale is older)
    C3: granite cuts basalt dike (crosscutting: basalt dike is older)

  """

pub fn with_tool(scene: fn()) {
  scenarios.run(main, autostart: false, files: [("outcrop", outcrop), ("muddle", muddle)], scene)
}

pub fn refusal(message: Str) -> CommandResult {
  CommandResult { exit_code: 2, stderr: "strata: {message}\n" }
}

pub fn with_outcrops(scene: fn()) {
  with_tool(() => {
    write_file("north.field", north)
    write_file("south.field", south)
    write_file("ties.field", ash_tie)
    scene()
  })
}

pub const two_cuts = """
  Conflict: these 2 observations can't all be true.
    A: a cuts b (crosscutting: b is older)
    B: b cuts a (crosscutting: a is older)

  """

test "check says when there's no conflict" with scenarios {
  with_tool(() => {
    expect run_command("check outcrop")
      == CommandResult { stdout: "No conflict in 4 observations.\n" }
    write_file("empty", "")
    expect run_command("check empty")
      == CommandResult { stdout: "No conflict in 0 observations.\n" }
  })
}

test "check reports the smallest conflict that remains, and leaves the file alone" with scenarios {
  with_tool(() => {
    expect run_command("check muddle") == CommandResult { exit_code: 1, stdout: small_conflict }
    expect run_command("check muddle --withdraw I2")
      == CommandResult { exit_code: 1, stdout: remaining_conflict }
    expect run_command("check muddle -w I2 -w C3")
      == CommandResult { stdout: "Withdrawn: I2, C3\nNo conflict in 4 observations.\n" }
    expect read_file("muddle") == muddle
  })
}

test "a withdrawal can be kept in the file" with scenarios {
  with_tool(() => {
    write_file("revised", muddle + "withdraw I2\n")
    expect run_command("check revised")
      == CommandResult { exit_code: 1, stdout: remaining_conflict }
  })
}

test "a conflict of one observation" with scenarios {
  with_tool(() => {
    write_file("slip", "A: x cuts x")
    stdout = "Conflict: this observation can't be true.\n  A: x cuts x (crosscutting: x is older)\n"
    expect run_command("check slip") == CommandResult { exit_code: 1, stdout }
  })
}

test "a conflict of one comes before a conflict of two" with scenarios {
  stdout = """
    Conflict: this observation can't be true.
      C1: dike cuts dike (crosscutting: dike is older)

    """

  with_tool(() => {
    write_file("site", "S1: shale overlies chalk\nS2: chalk overlies shale\nC1: dike cuts dike\n")
    expect run_command("check site") == CommandResult { exit_code: 1, stdout }
  })
}

test "a label that's withdrawn in the file and by an option is listed once" with scenarios {
  with_tool(() => {
    write_file("site", "C1: dike cuts shale\nS1: shale overlies chalk\nwithdraw C1\n")
    expect run_command("compare site dike chalk -w C1") == CommandResult {
      stdout: "Withdrawn: C1\nUndetermined: the observations don't put dike and chalk in order.\n",
    }
  })
}

test "bad input gets a message and no result" with scenarios {
  with_tool(() => {
    expect run_command("check nowhere") == refusal("\"nowhere\": no such file or folder")
    expect run_command("check outcrop -w S9") == refusal("no observation has the label \"S9\"")
    write_file("bad", outcrop + "S2: chalk above shale")
    expect run_command("check bad")
      == refusal("line 5: \"above\" isn't one of overlies, cuts, encloses, correlates")
    write_file("twice", outcrop + "S1: chalk overlies shale")
    expect run_command("check twice")
      == refusal("line 5: the label \"S1\" is already in use on line 2")
    expect run_command("").exit_code == 2
  })
}

const granite_to_dike = """
    I1: conglomerate encloses granite (inclusion: granite is older)
    S1: shale overlies conglomerate (superposition: conglomerate is older)
    C1: basalt dike cuts shale (crosscutting: shale is older)

  """

test "compare cites its proof, whichever feature is named first" with scenarios {
  with_tool(() => {
    expect run_command("compare outcrop granite 'basalt dike'")
      == CommandResult { stdout: "granite is older than basalt dike.\n" + granite_to_dike }
    expect run_command("compare outcrop ' basalt  dike' granite")
      == CommandResult { stdout: "basalt dike is younger than granite.\n" + granite_to_dike }
  })
}

test "compare doesn't guess" with scenarios {
  with_tool(() => {
    expect run_command("compare outcrop vein shale").stdout
      == "Undetermined: the observations don't put vein and shale in order.\n"
    expect run_command("compare outcrop granite shale -w S1") == CommandResult {
      stdout: "Withdrawn: S1\nUndetermined: the observations don't put granite and shale in order.\n",
    }

    expect run_command("compare outcrop vein vein")
      == CommandResult { stdout: "vein is neither older nor younger than itself.\n" }
    expect run_command("compare outcrop vein slate")
      == refusal("no observation names the feature \"slate\"")
  })
}

test "compare gives no ages while there's a conflict, even elsewhere" with scenarios {
  with_tool(() => {
    write_file("more", muddle + "S2: till overlies gravel")
    expect run_command("compare more gravel till")
      == CommandResult { exit_code: 1, stdout: small_conflict }
    write_file(
      "road",
      outcrop + "C3: granite cuts \"basalt dike\"  # poorly exposed\nS2: till overlies gravel\n",
    )
    expect run_command("compare road gravel till")
      == CommandResult { exit_code: 1, stdout: remaining_conflict.trim_prefix("Withdrawn: I2\n") }
  })
}

test "order carries across a tie, which is cited as it was written" with scenarios {
  stdout = """
    shale is younger than limestone.
      S1: south ash overlies limestone (superposition: limestone is older)
      T1: north ash correlates south ash (correlation: same age)
      N2: shale overlies north ash (superposition: north ash is older)

    """

  with_tool(() => {
    write_file("site", sections)
    expect run_command("compare site shale limestone") == CommandResult { stdout }
    expect run_command("compare site sandstone limestone") == CommandResult {
      stdout: "Undetermined: the observations don't put sandstone and limestone in order.\n",
    }
  })
}

test "features that standing ties join are the same age" with scenarios {
  text = """
    T1: ash1 correlates ash2
    T2: ash2 correlates ash3
    T3: ash4 correlates ash3
    T4: ash4 correlates ash1
    S1: ash1 overlies clay
    withdraw T4
    """

  stdout = """
    Withdrawn: T4
    ash4 is the same age as ash1.
      T3: ash4 correlates ash3 (correlation: same age)
      T2: ash2 correlates ash3 (correlation: same age)
      T1: ash1 correlates ash2 (correlation: same age)

    """

  with_tool(() => {
    write_file("site", text)
    expect run_command("compare site ash4 ash1") == CommandResult { stdout }
  })
}

test "ties that cross are a conflict, until one is withdrawn" with scenarios {
  text = """
    N1: "north coal" overlies "north ash"
    S1: "south ash" overlies "south coal"
    S2: "south coal" overlies limestone
    T1: "north ash" correlates "south ash"
    T2: "north coal" correlates "south coal"
    """

  around = """
      N1: north coal overlies north ash (superposition: north ash is older)
      T2: north coal correlates south coal (correlation: same age)
      S1: south ash overlies south coal (superposition: south coal is older)

    """

  with_tool(() => {
    write_file("site", text)
    stdout = "Conflict: these 4 observations can't all be true.\n"
      + "  T1: north ash correlates south ash (correlation: same age)\n{around}"
    expect run_command("check site") == CommandResult { exit_code: 1, stdout }
    expect run_command("compare site 'north ash' 'south ash' --withdraw T1")
      == CommandResult { stdout: "Withdrawn: T1\nnorth ash is older than south ash.\n{around}" }
  })
}

test "the smallest conflict counts ties too, and starts with its first tie" with scenarios {
  text = """
    S1: b overlies a
    T1: b correlates c
    T2: c correlates d
    T3: d correlates a
    S2: shale overlies granite
    C1: dike cuts shale
    T4: granite correlates dike
    """

  stdout = """
    Conflict: these 3 observations can't all be true.
      T4: granite correlates dike (correlation: same age)
      S2: shale overlies granite (superposition: granite is older)
      C1: dike cuts shale (crosscutting: shale is older)

    """

  with_tool(() => {
    write_file("site", text)
    expect run_command("check site") == CommandResult { exit_code: 1, stdout }
  })
}

test "contacts are cited even where a tie would be shorter" with scenarios {
  text = """
    S1: sandstone overlies conglomerate
    S2: shale overlies sandstone
    C1: dike cuts shale
    S3: lava overlies conglomerate
    T1: lava correlates dike
    """

  stdout = """
    conglomerate is older than dike.
      S1: sandstone overlies conglomerate (superposition: conglomerate is older)
      S2: shale overlies sandstone (superposition: sandstone is older)
      C1: dike cuts shale (crosscutting: shale is older)

    """

  with_tool(() => {
    write_file("site", text)
    expect run_command("compare site conglomerate dike") == CommandResult { stdout }
  })
}

test "ties alone never conflict, and each is counted" with scenarios {
  text = """
    T1: a correlates b
    T2: b correlates c
    T3: c correlates a
    T4: a correlates a
    T5: b correlates a
    S1: d overlies a
    """

  with_tool(() => {
    write_file("site", text)
    expect run_command("check site") == CommandResult { stdout: "No conflict in 6 observations.\n" }
    expect run_command("compare site a a")
      == CommandResult { stdout: "a is neither older nor younger than itself.\n" }
    write_file("ash", "T1: ash correlates ash\nS1: coal overlies ash\n")
    expect run_command("compare ash ash ash")
      == CommandResult { stdout: "ash is neither older nor younger than itself.\n" }
  })
}

test "of two wrong ties among boreholes, the smaller conflict comes first" with scenarios {
  smaller = """
    Conflict: these 3 observations can't all be true.
      X2: 1-2 correlates 1-4 (correlation: same age)
      S1-3: 1-3 overlies 1-2 (superposition: 1-2 is older)
      S1-4: 1-4 overlies 1-3 (superposition: 1-3 is older)

    """

  larger = """
    Withdrawn: X2
    Conflict: these 5 observations can't all be true.
      X1: 3-1 correlates 3-5 (correlation: same age)
      S3-2: 3-2 overlies 3-1 (superposition: 3-1 is older)
      S3-3: 3-3 overlies 3-2 (superposition: 3-2 is older)
      S3-4: 3-4 overlies 3-3 (superposition: 3-3 is older)
      S3-5: 3-5 overlies 3-4 (superposition: 3-4 is older)

    """

  with_tool(() => {
    mistakes = "X1: 3-1 correlates 3-5\nX2: 1-2 correlates 1-4\n"
    write_file("tops", tied_boreholes(holes: 3, beds: 5) + mistakes)
    expect run_command("check tops") == CommandResult { exit_code: 1, stdout: smaller }
    expect run_command("check tops --withdraw X2") == CommandResult { exit_code: 1, stdout: larger }
  })
}

test "one wrong tie among many boreholes is a conflict within its own" with scenarios {
  stdout = """
    Conflict: these 3 observations can't all be true.
      X1: 12-1 correlates 12-3 (correlation: same age)
      S12-2: 12-2 overlies 12-1 (superposition: 12-1 is older)
      S12-3: 12-3 overlies 12-2 (superposition: 12-2 is older)

    """

  with_tool(() => {
    write_file("tops", tied_boreholes(holes: 12, beds: 3) + "X1: 12-1 correlates 12-3\n")
    expect run_command("check tops") == CommandResult { exit_code: 1, stdout }
  })
}

test "boreholes that are tied at their ends only order the beds that a chain joins" with scenarios {
  stdout = """
    3-3 is younger than 1-1.
      T2-1: 2-1 correlates 1-1 (correlation: same age)
      T3-1: 3-1 correlates 2-1 (correlation: same age)
      S3-2: 3-2 overlies 3-1 (superposition: 3-1 is older)
      S3-3: 3-3 overlies 3-2 (superposition: 3-2 is older)

    """

  with_tool(() => {
    write_file("row", tied_boreholes(holes: 3, beds: 5, gap: 4))
    expect run_command("compare row 3-3 1-1") == CommandResult { stdout }
    expect run_command("compare row 3-4 2-2") == CommandResult {
      stdout: "Undetermined: the observations don't put 3-4 and 2-2 in order.\n",
    }
  })
}

test "--withdraw takes one whole label, wherever it's given" with scenarios {
  with_tool(() => {
    write_file("similar", "A: x cuts y\nB: x cuts y\na,b: x cuts y\nA,B: y cuts x\n")
    for line in ["check similar -w A,B", "-w A,B check similar", "check --withdraw=A,B similar"] {
      expect run_command(line)
        == CommandResult { stdout: "Withdrawn: A,B\nNo conflict in 3 observations.\n" }
    }

    expect run_command("-w A check -w B similar -w a,b")
      == CommandResult { stdout: "Withdrawn: A, B, a,b\nNo conflict in 1 observation.\n" }
  })
}

type Rock = chalk | flint | shale | tuff
type Fate = kept | withdrawn_in_file | withdrawn_by_option
type Row { subject: Rock, relation: Relation, object: Rock, fate: Fate, disguise: Disguise }
type Rows = List<Row> where it.size <= 12

table Disguise | before: Str | after: Str {
  bare         | ""          | ""
  quoted       | "\" "       | "\""
  invisible    | "\u{feff}"  | "\u{200b}"
  spaced       | "\t"        | "\u{a0}"
}

fn Disguise.of(self, words: [Str]) -> Text {
  words.map(word => "{@before}{word}{@after}").join(" ")
}

test "withdrawing a line finds what deleting it would, however it was typed" (rows: Rows)
    with scenarios {
  // This names the two features that are asked about, and doesn't put them in order.
  base = "T1: till overlies chalk\nT2: till overlies flint\n"
  var typed: Text = base, plain: Text = base, options = ""
  for at, row in rows {
    heading = "L{at}:"
    words = [heading[..], row.subject.name, row.relation.name, row.object.name]
    typed.add("{row.disguise.of(words)}  # withdraw T1\n")
    match row.fate {
      :kept => plain.add("{words.join(" ")}\n")
      :withdrawn_in_file => typed = "{row.disguise.of(["withdraw", "L{at}"])}\n{typed}"
      :withdrawn_by_option => options.add(" -w L{at}")
    }
  }

  with_tool(() => {
    write_file("typed", typed)
    write_file("plain", plain)
    got = run_command("compare typed chalk flint{options}")
    wanted = run_command("compare plain chalk flint")
    finding = got.stdout.lines().filter(line => not line.starts_with("Withdrawn: "))

    // The two may cite different conflicts of the same size.
    expect got.exit_code == wanted.exit_code and finding[0] == wanted.stdout.lines()[0]
    expect finding.size == wanted.stdout.lines().size
    for cited in finding[1..] { expect plain.lines().has(cited.cut('(').0.trim()) }
  })
}

test "a proof runs through the files that are named, and no others" with scenarios {
  stdout = """
    shale is younger than limestone.
      S1: south ash overlies limestone (superposition: limestone is older)
      T1: north ash correlates south ash (correlation: same age)
      N2: shale overlies north ash (superposition: north ash is older)

    """

  with_outcrops(() => {
    question = "compare north.field shale limestone --also south.field"
    expect run_command("{question} --also ties.field") == CommandResult { stdout }
    expect run_command(question) == CommandResult {
      stdout: "Undetermined: the observations don't put shale and limestone in order.\n",
    }
  })
}

test "every file's observations are counted, wherever --also is given" with scenarios {
  line = each(
    "check --also south.field north.field --also empty.field --also ties.field",
    "--also south.field --also=ties.field check empty.field --also north.field",
  )

  empty = each("# East gully, not yet logged\n", "")
  with_outcrops(() => {
    write_file("empty.field", empty)
    expect run_command(line) == CommandResult { stdout: "No conflict in 5 observations.\n" }
  })
}

test "a conflict starts with the tie from the earliest file" with scenarios {
  stdout = """
    Conflict: these 4 observations can't all be true.
      T2: coal correlates sandstone (correlation: same age)
      N1: north ash overlies sandstone (superposition: sandstone is older)
      T1: north ash correlates south ash (correlation: same age)
      S2: coal overlies south ash (superposition: south ash is older)

    """

  line = each(
    "check north.field --also guess.field --also south.field --also ties.field",
    "--also ties.field check guess.field --also south.field --also north.field",
  )

  with_outcrops(() => {
    write_file("guess.field", "T2: coal correlates sandstone\n")
    expect run_command(line) == CommandResult { exit_code: 1, stdout }
  })
}

test "a withdrawal reaches any file, and the command line's are listed last" with scenarios {
  quarry = "withdraw I1\nS1: shale overlies sandstone\nS2: sandstone overlies shale\n"
  road = "C1: dike cuts shale\nC2: dike cuts sandstone\nI1: sandstone encloses dike\nwithdraw S2\n"
  stdout = """
    Withdrawn: I1, S2, C2
    dike is younger than sandstone.
      S1: shale overlies sandstone (superposition: sandstone is older)
      C1: dike cuts shale (crosscutting: shale is older)

    """

  with_tool(() => {
    write_file("quarry.field", quarry)
    write_file("road.field", road)
    expect run_command("compare quarry.field dike sandstone --withdraw C2 --also road.field")
      == CommandResult { stdout }
  })
}

test "a comment that ends one file doesn't swallow the next file's first line" with scenarios {
  with_tool(() => {
    write_file("first", "A: a cuts b  # no line ending")
    write_file("second", "\u{feff}B: b cuts a\r\n")
    expect run_command("check first --also second")
      == CommandResult { exit_code: 1, stdout: two_cuts }
  })
}

test "there's no answer unless every file was read" with scenarios {
  line = each(
    "compare north.field shale sandstone --also lost.field",
    "check lost.field --also north.field",
    "check muddle --also lost.field --also ties.field --also gone.field",
    "check bad --also lost.field",
  )

  with_outcrops(() => {
    write_file("bad", "shale")
    expect run_command(line) == refusal("\"lost.field\": no such file or folder")
  })
}

test "a refusal gives the file as it was typed, and the line within it" with scenarios {
  with_outcrops(() => {
    write_file("north.field", north + "withdraw X9\n")
    expect run_command("check north.field --also south.field")
      == refusal("north.field: line 4: no observation has the label \"X9\"")
    for name in ["south.field", "./south.field", "south cliff.field"] {
      write_file(name.trim_prefix("./"), "# South cliff\nS1: \"south ash overlies limestone\n")
      expect run_command("check ties.field --also '{name}'")
        == refusal("{name}: line 2: a quote isn't closed")
    }

    expect run_command("check ties.field --also outcrop -w X9")
      == refusal("no observation has the label \"X9\"")
  })
}

test "a repeated label is refused in a tie, and in files that were joined" with scenarios {
  with_tool(() => {
    write_file("twice", outcrop + "S1: chalk correlates shale")
    expect run_command("check twice")
      == refusal("line 5: the label \"S1\" is already in use on line 2")
    write_file("twice", "\u{feff}A: a cuts b\n\u{feff}A: b cuts a\n")
    expect run_command("check twice")
      == refusal("line 2: the label \"A\" is already in use on line 1")
  })
}

test "two files can't share a label" with scenarios {
  with_outcrops(() => {
    expect run_command("check outcrop --also north.field --also south.field -w S1")
      == refusal("south.field: line 2: the label \"S1\" is already in use on line 2 of outcrop")
    expect run_command("check north.field --also north.field")
      == refusal("north.field: line 2: the label \"N1\" is already in use on line 2 of north.field")
  })
}

test "a repeated label is refused with the line of its first observation too" with scenarios {
  quarry = "# North quarry\nS1: shale overlies sandstone\n"
  with_tool(() => {
    write_file("north.field", quarry)
    write_file("south.field", "# South cliff\n\nS1: coal overlies limestone\n")
    expect run_command("check north.field --also south.field")
      == refusal(`south.field: line 3: the label "S1" is already in use on line 2 of north.field`)

    write_file("south.field", "C1: dike cuts shale\nC2: dike cuts sandstone\nC1: vein cuts dike\n")
    expect run_command("check north.field --also south.field")
      == refusal(`south.field: line 3: the label "C1" is already in use on line 1 of south.field`)

    write_file("north.field", quarry + "withdraw C1\n")
    write_file("east.field", "# East gully\n\nE1: marl overlies shale\nC1: dike cuts marl\n")
    write_file("west.field", "C1: vein cuts shale\nC1: vein cuts marl\n")
    expect run_command("compare north.field shale sandstone --also east.field --also west.field")
      == refusal(`west.field: line 1: the label "C1" is already in use on line 4 of east.field`)

    write_file("north.field", quarry + "C1: dike cuts shale\nS1: marl overlies shale\n")
    expect run_command("check north.field")
      == refusal(`line 4: the label "S1" is already in use on line 2`)
  })
}

// The features are named as the labels are, so that a line can mention a label without having it.
type LabelLine = labeled(Rock) | withdraws(Rock) | comment
type LabelFiles = List<List<LabelLine>> where 2 <= it.size <= 4

test "both places of a repeated label are its first two, in any files" (files: LabelFiles)
    with scenarios {
  var texts = List<Text>(), first_places = Map<Text, Text>(), wanted: Text? = none
  for file, lines in files {
    texts.push("")
    for at, line in lines {
      texts[file].add(match line {
        :labeled(rock) => "{rock.name}: chalk overlies flint\n"
        :withdraws(rock) => "withdraw {rock.name}\n"
        :comment => "# chalk: a note\n"
      })

      :labeled(rock) = line else continue
      if wanted is none and first_places.get(rock.name) is some(first) {
        wanted = "f{file}: line {at + 1}: the label \"{rock.name}\" is already in use on {first}"
      }

      first_places[rock.name] = "line {at + 1} of f{file}"
    }
  }

  with_tool(() => {
    names = List.filled_by(texts.size, at => "f{at}")
    for at, text in texts { write_file(names[at], text) }
    got = run_command("check {names.join(" --also ")}")
    if wanted is some(message) {
      expect got == refusal(message)
    } else {
      expect not got.stderr.contains("in use")
    }
  })
}

// What follows a line: more of its file, or else the file's end, with or without a line ending.
type Seam = same_file | new_file | new_file_unended | empty_file_between

type Entry = states(Rock, Relation, Rock) | withdraws(u8) | comment | unreadable
type Entries = List<(Entry, Seam)> where 1 <= it.size <= 10

test "several files give what one would, but for where a bad line is" (entries: Entries)
    with scenarios {
  has_faults = each(false, true)
  var joined = "", texts: List<Text> = ["", ""], places = List<Text>(), number = 0
  for at, (entry, seam) in entries {
    line: Text = match entry {
      :states(subject, relation, object) => "L{at}: {subject.name} {relation.name} {object.name}"
      :withdraws(other) if has_faults or entries[Int(other) % entries.size].0 is :states(_, _, _) =>
        "withdraw L{Int(other) % entries.size}"
      :unreadable if has_faults => "shale"
      else => "# a note"
    }

    number += 1
    places.push("f{texts.size - 1}: line {number}:")
    joined.add("{line}\n")
    texts[texts.size - 1].add(if seam is :new_file_unended { line } else { "{line}\n" })
    if seam is :empty_file_between { texts.push("") }
    if seam is not :same_file {
      texts.push("")
      number = 0
    }
  }

  with_tool(() => {
    write_file("joined", joined)
    var wanted = run_command("check joined")
    for at, place in places {
      wanted.stderr = wanted.stderr.replace("strata: line {at + 1}:", "strata: {place}")
    }

    names = List.filled_by(texts.size, at => "f{at}")
    for at, text in texts { write_file(names[at], text) }
    expect run_command("check {names.join(" --also ")}") == wanted
  })
}
