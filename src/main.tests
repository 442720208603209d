// These tests run the real main on a simulated machine.
import server/scenarios { CommandResult, read_file, run_command, write_file }

const outcrop = """
  I1: conglomerate encloses granite
  S1: shale overlies conglomerate
  C1: "basalt dike" cuts shale
  C2: vein cuts conglomerate

  """

const muddle = outcrop + "C3: granite cuts \"basalt dike\"\nI2: conglomerate encloses vein\n"

const small_conflict = """
  Conflict: these 2 observations can't all be true.
    C2: vein cuts conglomerate (crosscutting: conglomerate is older)
    I2: conglomerate encloses vein (inclusion: vein is older)

  """

const remaining_conflict = """
  Withdrawn: I2
  Conflict: these 4 observations can't all be true.
    I1: conglomerate encloses granite (inclusion: granite is older)
    S1: shale overlies conglomerate (superposition: conglomerate is older)
    C1: basalt dike cuts shale (crosscutting: shale is older)
    C3: granite cuts basalt dike (crosscutting: basalt dike is older)

  """

fn with_tool(scene: fn()) {
  scenarios.run(main, autostart: false, files: [("outcrop", outcrop), ("muddle", muddle)], scene)
}

fn refusal(message: Str) -> CommandResult {
  CommandResult { exit_code: 2, stderr: "strata: {message}\n" }
}

test "check says when there's no conflict" with scenarios {
  with_tool(() => {
    expect run_command("check outcrop")
      == CommandResult { stdout: "No conflict in 4 observations.\n" }
    write_file("empty", "")
    expect run_command("check empty")
      == CommandResult { stdout: "No conflict in 0 observations.\n" }
  })
}

test "check reports the smallest conflict that remains, and leaves the file alone" with scenarios {
  with_tool(() => {
    expect run_command("check muddle") == CommandResult { exit_code: 1, stdout: small_conflict }
    expect run_command("check muddle --withdraw I2")
      == CommandResult { exit_code: 1, stdout: remaining_conflict }
    expect run_command("check muddle -w I2 -w C3")
      == CommandResult { stdout: "Withdrawn: I2, C3\nNo conflict in 4 observations.\n" }
    expect read_file("muddle") == muddle
  })
}

test "a withdrawal can be kept in the file" with scenarios {
  with_tool(() => {
    write_file("revised", muddle + "withdraw I2\n")
    expect run_command("check revised")
      == CommandResult { exit_code: 1, stdout: remaining_conflict }
  })
}

test "a conflict of one observation" with scenarios {
  with_tool(() => {
    write_file("slip", "A: x cuts x")
    stdout = "Conflict: this observation can't be true.\n  A: x cuts x (crosscutting: x is older)\n"
    expect run_command("check slip") == CommandResult { exit_code: 1, stdout }
  })
}

test "bad input gets a message and no result" with scenarios {
  with_tool(() => {
    expect run_command("check nowhere") == refusal("\"nowhere\": no such file or folder")
    expect run_command("check outcrop -w S9") == refusal("no observation has the label \"S9\"")
    write_file("bad", outcrop + "S2: chalk above shale")
    expect run_command("check bad")
      == refusal("line 5: \"above\" isn't one of overlies, cuts, encloses")
    write_file("twice", outcrop + "S1: chalk overlies shale")
    expect run_command("check twice") == refusal("line 5: the label \"S1\" is already in use")
    expect run_command("").exit_code == 2
  })
}
