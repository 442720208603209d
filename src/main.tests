// Runs the real main on a simulated machine. The tests of each rule use these helpers, and are
// filed with that rule.
import server/scenarios { CommandResult, run_command, write_file }
import ./surveys { ash_tie, muddle, north, outcrop, south }

pub fn with_tool(scene: fn()) {
  scenarios.run(main, autostart: false, files: [("outcrop", outcrop), ("muddle", muddle)], scene)
}

pub fn refusal(message: Str) -> CommandResult {
  CommandResult { exit_code: 2, stderr: "strata: {message}\n" }
}

pub fn with_outcrops(scene: fn()) {
  with_tool(() => {
    write_file("north.field", north)
    write_file("south.field", south)
    write_file("ties.field", ash_tie)
    scene()
  })
}

test "bad input gets a message and no result" with scenarios {
  with_tool(() => {
    expect run_command("check nowhere") == refusal("\"nowhere\": no such file or folder")
    expect run_command("check outcrop -w S9") == refusal("no observation has the label \"S9\"")
    write_file("bad", outcrop + "S2: chalk above shale")
    expect run_command("check bad")
      == refusal("line 5: \"above\" isn't one of overlies, cuts, encloses, correlates")
    expect run_command("").exit_code == 2
  })
}
