// Which of several faults in a file is the one that's refused.
import server/scenarios { run_command, write_file }
import ./field_file { BadLine, Problem, RepeatedLabel, parse }
import ./main { refusal, with_tool }
import ./notebook { UnknownLabel }
import ./slips { slip_refusal }

test "of several faults, the kind decides which is refused, even if its line comes last" {
  // Each is refused ahead of those above it.
  faults: List<(Str, Problem)> = [
    ("withdraw X9", :unknown_label(UnknownLabel { label: "X9" })),
    ("B: Shale cuts z", :slip("Shale", "shale", 1)),
    ("C: \u{443} cuts z", :look_alike("\u{443}", "y", 1)),
    ("\u{410}: y cuts z", :look_alike("\u{410}", "A", 1)),
    ("A: y cuts z", :label_in_use(RepeatedLabel { label: "A", earlier_line: 1 })),
  ]

  var text = "A: shale cuts y\n"
  for at, (line, problem) in faults {
    text.add("{line}\n")
    expect parse(text) fails bad and bad == BadLine { number: at + 2, problem }
  }
}

test "of a badly formed line and a repeated label, the earlier is refused" {
  expect parse("A: x cuts y\nshale\nA: y cuts z") fails BadLine { number: 2, problem: :malformed }
  expect parse("A: x cuts y\nA: y cuts z\nshale") fails BadLine {
    number: 2,
    problem: :label_in_use(_),
  }
}

test "a look-alike is refused ahead of an earlier slip" with scenarios {
  with_tool(() => {
    write_file("north.field", "N1: Shale overlies coal\nN2: marl overlies shale\n")
    write_file("south.field", "# South cliff\nS1: c\u{43e}al overlies limestone\n")
    expect run_command("check north.field --also south.field") == refusal(
      "south.field: line 2: \"c\u{43e}al\" looks like \"coal\" on line 1 of north.field, "
        + "but has other characters"
    )
  })
}

test "a slip is refused ahead of an earlier withdrawal of an unknown label" with scenarios {
  with_tool(() => {
    write_file("site", "withdraw X9\nS1: shale overlies chalk\n\nS2: marl overlies Chalk,\n")
    expect run_command("check site") == slip_refusal(4, "Chalk,", "chalk", earlier_line: 2)
  })
}
