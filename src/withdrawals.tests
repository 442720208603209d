// An observation counts until it's withdrawn, by a call, a line or an option.
import server/scenarios { CommandResult, run_command, write_file }
import ./age_order { ask, outcrop_book }
import ./conflicts { remaining_conflict }
import ./field_file { expect_refusal, parse }
import ./main { with_tool }
import ./notebook { LabelInUse, UnknownLabel, standing_labels, two_observations }
import ./observation { Observation, Relation }
import ./surveys { Rock, muddle }

test "withdrawing takes away one observation, and its label stays in use" {
  var notebook = two_observations()
  for _ in 0..2 {
    notebook.withdraw("S1")
    expect standing_labels(notebook) == ["C1"]
  }

  expect notebook.add(Observation("S1", "vein", :cuts, "dike")) fails LabelInUse { label: "S1" }
}

test "an unknown label can't be withdrawn" {
  var notebook = two_observations()
  expect notebook.withdraw("s1") fails UnknownLabel { label: "s1" }
  expect notebook == two_observations()
}

test "a withdrawn observation proves nothing, but its features are still known" {
  var book = outcrop_book()
  book.withdraw("C1")
  expect ask(book, "granite", "dike") == "undetermined"
}

test "a withdrawal can come before its observation" {
  expect parse("withdraw A\nA: x cuts y").standing().is_empty()
}

test "a line that withdraws an unknown label is refused" {
  expect_refusal("withdraw B", :unknown_label(UnknownLabel { label: "B" }))
}

test "a withdrawal can be kept in the file" with scenarios {
  with_tool(() => {
    write_file("revised", muddle + "withdraw I2\n")
    expect run_command("check revised")
      == CommandResult { exit_code: 1, stdout: remaining_conflict }
  })
}

test "a label that's withdrawn in the file and by an option is listed once" with scenarios {
  with_tool(() => {
    write_file("site", "C1: dike cuts shale\nS1: shale overlies chalk\nwithdraw C1\n")
    expect run_command("compare site dike chalk -w C1") == CommandResult {
      stdout: "Withdrawn: C1\nUndetermined: the observations don't put dike and chalk in order.\n",
    }
  })
}

test "--withdraw takes one whole label, wherever it's given" with scenarios {
  with_tool(() => {
    write_file("similar", "A: x cuts y\nB: x cuts y\na,b: x cuts y\nA,B: y cuts x\n")
    for line in ["check similar -w A,B", "-w A,B check similar", "check --withdraw=A,B similar"] {
      expect run_command(line)
        == CommandResult { stdout: "Withdrawn: A,B\nNo conflict in 3 observations.\n" }
    }

    expect run_command("-w A check -w B similar -w a,b")
      == CommandResult { stdout: "Withdrawn: A, B, a,b\nNo conflict in 1 observation.\n" }
  })
}

test "a withdrawal reaches any file, and the command line's are listed last" with scenarios {
  quarry = "withdraw I1\nS1: shale overlies sandstone\nS2: sandstone overlies shale\n"
  road = "C1: dike cuts shale\nC2: dike cuts sandstone\nI1: sandstone encloses dike\nwithdraw S2\n"
  stdout = """
    Withdrawn: I1, S2, C2
    dike is younger than sandstone.
      S1: shale overlies sandstone (superposition: sandstone is older)
      C1: dike cuts shale (crosscutting: shale is older)

    """

  with_tool(() => {
    write_file("quarry.field", quarry)
    write_file("road.field", road)
    expect run_command("compare quarry.field dike sandstone --withdraw C2 --also road.field")
      == CommandResult { stdout }
  })
}

type Fate = kept | withdrawn_in_file | withdrawn_by_option
type Row { subject: Rock, relation: Relation, object: Rock, fate: Fate, disguise: Disguise }
type Rows = List<Row> where it.size <= 12

table Disguise | before: Str | after: Str {
  bare         | ""          | ""
  quoted       | "\" "       | "\""
  invisible    | "\u{feff}"  | "\u{200b}"
  spaced       | "\t"        | "\u{a0}"
}

fn Disguise.of(self, words: [Str]) -> Text {
  words.map(word => "{@before}{word}{@after}").join(" ")
}

test "withdrawing a line finds what deleting it would, however it was typed" (rows: Rows)
    with scenarios {
  // This names the two features that are asked about, and doesn't put them in order.
  base = "T1: till overlies chalk\nT2: till overlies flint\n"
  var typed: Text = base, plain: Text = base, options = ""
  for at, row in rows {
    heading = "L{at}:"
    words = [heading[..], row.subject.name, row.relation.name, row.object.name]
    typed.add("{row.disguise.of(words)}  # withdraw T1\n")
    match row.fate {
      :kept => plain.add("{words.join(" ")}\n")
      :withdrawn_in_file => typed = "{row.disguise.of(["withdraw", "L{at}"])}\n{typed}"
      :withdrawn_by_option => options.add(" -w L{at}")
    }
  }

  with_tool(() => {
    write_file("typed", typed)
    write_file("plain", plain)
    got = run_command("compare typed chalk flint{options}")
    wanted = run_command("compare plain chalk flint")
    finding = got.stdout.lines().filter(line => not line.starts_with("Withdrawn: "))

    // The two may cite different conflicts of the same size.
    expect got.exit_code == wanted.exit_code and finding[0] == wanted.stdout.lines()[0]
    expect finding.size == wanted.stdout.lines().size
    for cited in finding[1..] { expect plain.lines().has(cited.cut('(').0.trim()) }
  })
}
