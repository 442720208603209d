import server/scenarios { CommandResult, run_command, write_file }
import ./conflicts { two_cuts }
import ./field_file { BadLine, parse, sample }
import ./main { with_tool }

test tidy {
  ""                          => ""
  " \u{200b} "                => ""
  "\tbasalt \u{a0} dike "     => "basalt dike"
  "basalt \u{200b} dike"      => "basalt dike"
  "basalt\u{2800}dike"        => "basalt dike"
  "basalt\u{3164}dike"        => "basalt dike"
  "sand\u{ad}stone\u{fffc}"   => "sandstone"
  "gre\u{200d}\u{300}s"       => "gr\u{e8}s"
  "Сланец 砂岩\u{fe00} No. 2" => "Сланец 砂岩 No. 2"
}

// Characters that are dropped, merged or joined to a neighbor.
const tricky = "e \t\u{a0}\u{200b}\u{feff}\u{34f}\u{300}\u{323}\u{1100}\u{1161}\u{3164}".char_list()

test "a name that's copied from a report is the same name" (picks: List<u8>) {
  name = tidy(picks.map(pick => "{tricky[Int(pick) % tricky.size]}").join(""))
  expect tidy(name) == name
}

test "an invisible character changes nothing, wherever it is" {
  mark = each("\u{200b}", "\u{200d}", "\u{2060}", "\u{feff}", "\u{ad}", "\u{fe0f}", "\u{e0041}")
  for at in 0..=sample.size {
    expect parse(sample[..at] + mark + sample[at..]) == parse(sample)
  }
}

test "an accent can be typed either way, and a capital is kept" {
  seen = parse("A: gre\u{300}s cuts Mol\u{e8}ne").observations[0]
  expect seen.subject == "gr\u{e8}s" and seen.object == "Mol\u{e8}ne"
  expect parse("A: gre\u{300}s cuts Gr\u{e8}s") fails bad
    and bad == BadLine { number: 1, problem: :slip("Gr\u{e8}s", "gr\u{e8}s", 1) }
}

test "an invisible character doesn't hide a conflict" with scenarios {
  with_tool(() => {
    write_file("pasted", "A: a cuts b\u{200b}\nB: b cuts a\n")
    expect run_command("check pasted") == CommandResult { exit_code: 1, stdout: two_cuts }
    expect run_command("compare pasted a\u{200b} \u{feff}b -w B\u{2060}").stdout
      == "Withdrawn: B\na is younger than b.\n  A: a cuts b (crosscutting: b is older)\n"
  })
}

test "a name is found and cited in one spelling, however it was typed" with scenarios {
  text = "\u{feff}I1: conglomerate encloses gre\u{300}s\r\n"
    + "S1: \"red  shale\" overlies conglom\u{200b}erate\r\n"
  stdout = """
    red shale is younger than gr\u{e8}s.
      I1: conglomerate encloses gr\u{e8}s (inclusion: gr\u{e8}s is older)
      S1: red shale overlies conglomerate (superposition: conglomerate is older)

    """

  with_tool(() => {
    write_file("pasted", text)
    expect run_command("compare pasted 'red shale' gr\u{e8}s") == CommandResult { stdout }
  })
}

test "in files that were joined, a label is the one that the user sees" with scenarios {
  with_tool(() => {
    write_file("joined", "\u{feff}A: a cuts b\n\u{feff}B: b cuts a\n")
    expect run_command("check joined -w B")
      == CommandResult { stdout: "Withdrawn: B\nNo conflict in 1 observation.\n" }
  })
}
