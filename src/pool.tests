// Several files in one run.
import server/scenarios { CommandResult, run_command, write_file }
import ./conflicts { two_cuts }
import ./main { refusal, with_outcrops, with_tool }
import ./observation { Relation }
import ./surveys { Rock, north }

test "a proof runs through the files that are named, and no others" with scenarios {
  stdout = """
    shale is younger than limestone.
      S1: south ash overlies limestone (superposition: limestone is older)
      T1: north ash correlates south ash (correlation: same age)
      N2: shale overlies north ash (superposition: north ash is older)

    """

  with_outcrops(() => {
    question = "compare north.field shale limestone --also south.field"
    expect run_command("{question} --also ties.field") == CommandResult { stdout }
    expect run_command(question) == CommandResult {
      stdout: "Undetermined: the observations don't put shale and limestone in order.\n",
    }
  })
}

test "every file's observations are counted, wherever --also is given" with scenarios {
  line = each(
    "check --also south.field north.field --also empty.field --also ties.field",
    "--also south.field --also=ties.field check empty.field --also north.field",
  )

  empty = each("# East gully, not yet logged\n", "")
  with_outcrops(() => {
    write_file("empty.field", empty)
    expect run_command(line) == CommandResult { stdout: "No conflict in 5 observations.\n" }
  })
}

test "a comment that ends one file doesn't swallow the next file's first line" with scenarios {
  with_tool(() => {
    write_file("first", "A: a cuts b  # no line ending")
    write_file("second", "\u{feff}B: b cuts a\r\n")
    expect run_command("check first --also second")
      == CommandResult { exit_code: 1, stdout: two_cuts }
  })
}

test "there's no answer unless every file was read" with scenarios {
  line = each(
    "compare north.field shale sandstone --also lost.field",
    "check lost.field --also north.field",
    "check muddle --also lost.field --also ties.field --also gone.field",
    "check bad --also lost.field",
  )

  with_outcrops(() => {
    write_file("bad", "shale")
    expect run_command(line) == refusal("\"lost.field\": no such file or folder")
  })
}

test "a refusal gives the file as it was typed, and the line within it" with scenarios {
  with_outcrops(() => {
    write_file("north.field", north + "withdraw X9\n")
    expect run_command("check north.field --also south.field")
      == refusal("north.field: line 4: no observation has the label \"X9\"")
    for name in ["south.field", "./south.field", "south cliff.field"] {
      write_file(name.trim_prefix("./"), "# South cliff\nS1: \"south ash overlies limestone\n")
      expect run_command("check ties.field --also '{name}'")
        == refusal("{name}: line 2: a quote isn't closed")
    }

    expect run_command("check ties.field --also outcrop -w X9")
      == refusal("no observation has the label \"X9\"")
  })
}

// What follows a line: more of its file, or else the file's end, with or without a line ending.
type Seam = same_file | new_file | new_file_unended | empty_file_between

type Entry = states(Rock, Relation, Rock) | withdraws(u8) | comment | unreadable
type Entries = List<(Entry, Seam)> where 1 <= it.size <= 10

test "several files give what one would, but for where a bad line is" (entries: Entries)
    with scenarios {
  has_faults = each(false, true)
  var joined = "", texts: List<Text> = ["", ""], places = List<Text>(), number = 0
  for at, (entry, seam) in entries {
    line: Text = match entry {
      :states(subject, relation, object) => "L{at}: {subject.name} {relation.name} {object.name}"
      :withdraws(other) if has_faults or entries[Int(other) % entries.size].0 is :states(_, _, _) =>
        "withdraw L{Int(other) % entries.size}"
      :unreadable if has_faults => "shale"
      else => "# a note"
    }

    number += 1
    places.push("f{texts.size - 1}: line {number}:")
    joined.add("{line}\n")
    texts[texts.size - 1].add(if seam is :new_file_unended { line } else { "{line}\n" })
    if seam is :empty_file_between { texts.push("") }
    if seam is not :same_file {
      texts.push("")
      number = 0
    }
  }

  with_tool(() => {
    write_file("joined", joined)
    var wanted = run_command("check joined")
    for at, place in places {
      wanted.stderr = wanted.stderr.replace("strata: line {at + 1}:", "strata: {place}")
    }

    names = List.filled_by(texts.size, at => "f{at}")
    for at, text in texts { write_file(names[at], text) }
    expect run_command("check {names.join(" --also ")}") == wanted
  })
}
