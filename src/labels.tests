// A label means one observation.
import server/scenarios { run_command, write_file }
import ./field_file { RepeatedLabel, expect_refusal }
import ./main { refusal, with_outcrops, with_tool }
import ./notebook { LabelInUse, two_observations }
import ./observation { Observation }
import ./surveys { Rock, outcrop }

test "a label can't be used twice" {
  var notebook = two_observations()
  expect notebook.add(Observation("S1", "vein", :cuts, "dike")) fails LabelInUse { label: "S1" }
  expect notebook == two_observations()
}

test "a line that repeats a label is refused, even if it says the same" {
  expect_refusal("A: x cuts y", :label_in_use(RepeatedLabel { label: "A", earlier_line: 1 }))
}

const quarry = "# North quarry\nS1: shale overlies sandstone\n"

test "in one file, a repeated label is refused with both of its lines" with scenarios {
  cases: List<(Text, Text)> = [
    (outcrop + "S1: chalk overlies shale", `line 5: the label "S1" is already in use on line 2`),
    (outcrop + "S1: chalk correlates shale", `line 5: the label "S1" is already in use on line 2`),
    (
      quarry + "C1: dike cuts shale\nS1: marl overlies shale\n",
      `line 4: the label "S1" is already in use on line 2`,
    ),
    // Two files were joined, and each had a byte order mark.
    (
      "\u{feff}A: a cuts b\n\u{feff}A: b cuts a\n",
      `line 2: the label "A" is already in use on line 1`,
    ),
  ]

  with_tool(() => {
    for (text, message) in cases {
      write_file("twice", text)
      expect run_command("check twice") == refusal(message)
    }
  })
}

test "among several files, a repeated label is refused with both of its places" with scenarios {
  with_outcrops(() => {
    expect run_command("check outcrop --also north.field --also south.field -w S1")
      == refusal(`south.field: line 2: the label "S1" is already in use on line 2 of outcrop`)
    expect run_command("check north.field --also north.field")
      == refusal(`north.field: line 2: the label "N1" is already in use on line 2 of north.field`)

    write_file("north.field", quarry)
    write_file("south.field", "# South cliff\n\nS1: coal overlies limestone\n")
    expect run_command("check north.field --also south.field")
      == refusal(`south.field: line 3: the label "S1" is already in use on line 2 of north.field`)

    write_file("south.field", "C1: dike cuts shale\nC2: dike cuts sandstone\nC1: vein cuts dike\n")
    expect run_command("check north.field --also south.field")
      == refusal(`south.field: line 3: the label "C1" is already in use on line 1 of south.field`)

    write_file("north.field", quarry + "withdraw C1\n")
    write_file("east.field", "# East gully\n\nE1: marl overlies shale\nC1: dike cuts marl\n")
    write_file("west.field", "C1: vein cuts shale\nC1: vein cuts marl\n")
    expect run_command("compare north.field shale sandstone --also east.field --also west.field")
      == refusal(`west.field: line 1: the label "C1" is already in use on line 4 of east.field`)
  })
}

// The features are named as the labels are, so that a line can mention a label without having it.
type LabelLine = labeled(Rock) | withdraws(Rock) | comment
type LabelFiles = List<List<LabelLine>> where 2 <= it.size <= 4

test "both places of a repeated label are its first two, in any files" (files: LabelFiles)
    with scenarios {
  var texts = List<Text>(), first_places = Map<Text, Text>(), wanted: Text? = none
  for file, lines in files {
    texts.push("")
    for at, line in lines {
      texts[file].add(match line {
        :labeled(rock) => "{rock.name}: chalk overlies flint\n"
        :withdraws(rock) => "withdraw {rock.name}\n"
        :comment => "# chalk: a note\n"
      })

      :labeled(rock) = line else continue
      if wanted is none and first_places.get(rock.name) is some(first) {
        wanted = "f{file}: line {at + 1}: the label \"{rock.name}\" is already in use on {first}"
      }

      first_places[rock.name] = "line {at + 1} of f{file}"
    }
  }

  with_tool(() => {
    names = List.filled_by(texts.size, at => "f{at}")
    for at, text in texts { write_file(names[at], text) }
    got = run_command("check {names.join(" --also ")}")
    if wanted is some(message) {
      expect got == refusal(message)
    } else {
      expect not got.stderr.contains("in use")
    }
  })
}
