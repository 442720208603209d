import unicode
import server/scenarios { run_command, write_file }
import ./main { refusal, with_tool }

pub const sample = """
  # Road cut, north side
  S1: shale overlies sandstone

    C1:\t"basalt  dike" cuts shale  # 30 cm wide, "chilled margin
  I1: sandstone encloses "#3"
  withdraw S1
  """

test "reads observations and withdrawals, and passes over comments and blank lines" {
  book = parse(sample)
  expect book.observations == [
    Observation("S1", "shale", :overlies, "sandstone"),
    Observation("C1", "basalt dike", :cuts, "shale"),
    Observation("I1", "sandstone", :encloses, "#3"),
  ]

  expect book.withdrawn.keys() == ["S1"]
  expect parse("").observations.is_empty()
}

test "a file from Windows reads the same" {
  expect parse("\u{feff}" + sample.replace("\n", "\r\n")) == parse(sample)
}

pub fn expect_refusal(line: Str, problem: Problem) {
  expect parse("A: x cuts y\n{line}\nZ: y cuts z") fails bad
    and bad == BadLine { number: 2, problem }
}

test "a line that could be misread is refused, with its number" {
  expect_refusal("shale overlies chalk", :malformed)
  expect_refusal("B shale overlies chalk", :malformed)
  expect_refusal(": shale overlies chalk", :malformed)
  expect_refusal("B: shale probably overlies chalk", :malformed)
  expect_refusal("B: dike cuts shale and chalk", :malformed)
  expect_refusal("withdraw", :malformed)
  expect_refusal("withdraw A Z", :malformed)
  expect_refusal("B: shale underlies chalk", :unknown_relation("underlies"))
  expect_refusal("B: shale overlies \"upper chalk", :unclosed_quote)
  expect_refusal("B: shale overlies \" \"", :blank_name)
  expect_refusal("#3: shale overlies chalk", :joined_hash)
  expect_refusal("B: shale overlies bed #3", :joined_hash)
  expect_refusal("# a note\rB: shale overlies chalk", :control_character)
  expect_refusal("B: shale overlies \u{1b}[2J", :control_character)
}

test "a quote or a comment that's stuck to a word doesn't become part of it" {
  line = each("_: a cuts c", "B: _ cuts a", "B: a cuts _", "withdraw _")
  for word in ["b\"", "b\"c", "\u{201c}b\u{201d}", "b\u{201d}", "\u{201e}b", "\u{ab}2\u{bb}"] {
    expect_refusal(line.replace("_", word), :stray_quote)
  }

  for word in ["b#note", "b# note", "b#", "\"b\"#note", "b\u{200b}#note"] {
    expect_refusal(line.replace("_", word), :joined_hash)
  }
}

test "a stray quote or a joined comment doesn't hide a conflict" with scenarios {
  with_tool(() => {
    for name in ["b\"", "\u{201c}b\u{201d}"] {
      write_file("quoted", "A: a cuts {name}\nB: b cuts a\n")
      expect run_command("check quoted") == refusal(
        "line 1: a quote is out of place: use a pair of straight ones, around the whole name"
      )
    }

    write_file("noted", "A: a cuts b#note\nB: b cuts a\n")
    expect run_command("check noted") == refusal(
      "line 1: put spaces around a # that starts a comment, "
        + `or quotes around a word that has one, as in "bed #3" or "S#1:"`
    )
  })
}

test "inside quotes, a label or a name can have a # or a curly quote" {
  book = parse("\"S#1:\" \"bed#3\" cuts \"the \u{201c}red\u{201d} bed\"\nwithdraw \"S#1\"")
  expect book.observations == [Observation("S#1", "bed#3", :cuts, "the \u{201c}red\u{201d} bed")]
  expect book.standing().is_empty()
}

// Names that could be mistaken for a part of the format.
table Name | written: Str | meant: Str {
  plain    | "shale"      | "shale"
  spaced   | "\"a  b\""   | "a b"
  verb     | "cuts"       | "cuts"
  keyword  | "withdraw"   | "withdraw"
  colon    | "7:"         | "7:"
  hash     | "\"# 1\""    | "# 1"
  inches   | "6\"-bed"    | "6\"-bed"
}

test "every observation that's written is read, and only those withdrawn stop counting" (
  rows: List<(Name, Relation, Name, Bool)>,
) {
  var text = "", standing = List<Observation>()
  for at, (subject, relation, object, is_withdrawn) in rows {
    text.add("L{at}: {subject.written} {relation.name} {object.written}\n")
    if is_withdrawn {
      text.add("withdraw L{at}\n")
    } else {
      standing.push(Observation("L{at}", subject.meant, relation, object.meant))
    }
  }

  book = parse(text)
  expect book.observations.size == rows.size and book.standing() == standing
}

test "a damaged file is refused, or else no line of it is skipped" (position: u16, damage: Text) {
  at = Int(position) % sample.size
  text = sample[..at] + damage + sample[at + 1..]
  book = parse(text) catch bad {
    expect 1 <= bad.number <= text.lines().size
    return
  }

  lines = text.lines().map(line => spelling.tidy(line))
  first_words = lines.filter_map(line => unicode.words(line).first())
  expect book.observations.size
    == first_words.count(word => not word.starts_with("#") and word != "withdraw")
}
