import unicode

const sample = """
  # Road cut, north side
  S1: shale overlies sandstone

    C1:\t"basalt  dike" cuts shale  # 30 cm wide, "chilled margin
  I1: sandstone encloses "#3"
  withdraw S1
  """

test "reads observations and withdrawals, and passes over comments and blank lines" {
  book = parse(sample)
  expect book.observations == [
    Observation("S1", "shale", :overlies, "sandstone"),
    Observation("C1", "basalt dike", :cuts, "shale"),
    Observation("I1", "sandstone", :encloses, "#3"),
  ]

  expect book.withdrawn.keys() == ["S1"]
  expect parse("").observations.is_empty()
}

test "a file from Windows reads the same" {
  expect parse("\u{feff}" + sample.replace("\n", "\r\n")) == parse(sample)
}

test "an invisible character changes nothing, wherever it is" {
  mark = each("\u{200b}", "\u{200d}", "\u{2060}", "\u{feff}", "\u{ad}", "\u{fe0f}", "\u{e0041}")
  for at in 0..=sample.size {
    expect parse(sample[..at] + mark + sample[at..]) == parse(sample)
  }
}

test "a withdrawal can come before its observation" {
  expect parse("withdraw A\nA: x cuts y").standing().is_empty()
}

test "an accent can be typed either way, and a capital is kept" {
  seen = parse("A: gre\u{300}s cuts Mol\u{e8}ne").observations[0]
  expect seen.subject == "gr\u{e8}s" and seen.object == "Mol\u{e8}ne"
  expect parse("A: gre\u{300}s cuts Gr\u{e8}s") fails bad
    and bad == BadLine { number: 1, problem: :slip("Gr\u{e8}s", "gr\u{e8}s", 1) }
}

fn expect_refusal(line: Str, problem: Problem) {
  expect parse("A: x cuts y\n{line}\nZ: y cuts z") fails bad
    and bad == BadLine { number: 2, problem }
}

test "a line that could be misread is refused, with its number" {
  expect_refusal("shale overlies chalk", :malformed)
  expect_refusal("B shale overlies chalk", :malformed)
  expect_refusal(": shale overlies chalk", :malformed)
  expect_refusal("B: shale probably overlies chalk", :malformed)
  expect_refusal("B: dike cuts shale and chalk", :malformed)
  expect_refusal("withdraw", :malformed)
  expect_refusal("withdraw A Z", :malformed)
  expect_refusal("B: shale underlies chalk", :unknown_relation("underlies"))
  expect_refusal("B: shale overlies \"upper chalk", :unclosed_quote)
  expect_refusal("B: shale overlies \" \"", :blank_name)
  expect_refusal("#3: shale overlies chalk", :joined_hash)
  expect_refusal("B: shale overlies bed #3", :joined_hash)
  expect_refusal("# a note\rB: shale overlies chalk", :control_character)
  expect_refusal("B: shale overlies \u{1b}[2J", :control_character)
  expect_refusal("A: x cuts y", :label_in_use(RepeatedLabel { label: "A", earlier_line: 1 }))
  expect_refusal("withdraw B", :unknown_label(UnknownLabel { label: "B" }))
}

test "of several faults, the kind decides which is refused, even if its line comes last" {
  // Each is refused ahead of those above it.
  faults: List<(Str, Problem)> = [
    ("withdraw X9", :unknown_label(UnknownLabel { label: "X9" })),
    ("B: Shale cuts z", :slip("Shale", "shale", 1)),
    ("C: \u{443} cuts z", :look_alike("\u{443}", "y", 1)),
    ("\u{410}: y cuts z", :look_alike("\u{410}", "A", 1)),
    ("A: y cuts z", :label_in_use(RepeatedLabel { label: "A", earlier_line: 1 })),
  ]

  var text = "A: shale cuts y\n"
  for at, (line, problem) in faults {
    text.add("{line}\n")
    expect parse(text) fails bad and bad == BadLine { number: at + 2, problem }
  }
}

test "of a badly formed line and a repeated label, the earlier is refused" {
  expect parse("A: x cuts y\nshale\nA: y cuts z") fails BadLine { number: 2, problem: :malformed }
  expect parse("A: x cuts y\nA: y cuts z\nshale") fails BadLine {
    number: 2,
    problem: :label_in_use(_),
  }
}

test "a quote or a comment that's stuck to a word doesn't become part of it" {
  line = each("_: a cuts c", "B: _ cuts a", "B: a cuts _", "withdraw _")
  for word in ["b\"", "b\"c", "\u{201c}b\u{201d}", "b\u{201d}", "\u{201e}b", "\u{ab}2\u{bb}"] {
    expect_refusal(line.replace("_", word), :stray_quote)
  }

  for word in ["b#note", "b# note", "b#", "\"b\"#note", "b\u{200b}#note"] {
    expect_refusal(line.replace("_", word), :joined_hash)
  }
}

test "inside quotes, a label or a name can have a # or a curly quote" {
  book = parse("\"S#1:\" \"bed#3\" cuts \"the \u{201c}red\u{201d} bed\"\nwithdraw \"S#1\"")
  expect book.observations == [Observation("S#1", "bed#3", :cuts, "the \u{201c}red\u{201d} bed")]
  expect book.standing().is_empty()
}

test "two labels or two features that only look the same are refused" {
  expect_refusal("\u{410}: y cuts x", :look_alike("\u{410}", "A", 1))
  expect_refusal("B: \u{443} cuts x", :look_alike("\u{443}", "y", 1))
  expect_refusal("B: y cuts 'x'", :look_alike("'x'", "x", 1))
  expect_refusal("B: bed2\" cuts bed2", :look_alike("bed2", "bed2\"", 2))
  expect parse("A: \u{410} cuts сланец") succeeds
}

// Names that could be mistaken for a part of the format.
table Name | written: Str | meant: Str {
  plain    | "shale"      | "shale"
  spaced   | "\"a  b\""   | "a b"
  verb     | "cuts"       | "cuts"
  keyword  | "withdraw"   | "withdraw"
  colon    | "7:"         | "7:"
  hash     | "\"# 1\""    | "# 1"
  inches   | "6\"-bed"    | "6\"-bed"
}

test "every observation that's written is read, and only those withdrawn stop counting" (
  rows: List<(Name, Relation, Name, Bool)>,
) {
  var text = "", standing = List<Observation>()
  for at, (subject, relation, object, is_withdrawn) in rows {
    text.add("L{at}: {subject.written} {relation.name} {object.written}\n")
    if is_withdrawn {
      text.add("withdraw L{at}\n")
    } else {
      standing.push(Observation("L{at}", subject.meant, relation, object.meant))
    }
  }

  book = parse(text)
  expect book.observations.size == rows.size and book.standing() == standing
}

test "a damaged file is refused, or else no line of it is skipped" (position: u16, damage: Text) {
  at = Int(position) % sample.size
  text = sample[..at] + damage + sample[at + 1..]
  book = parse(text) catch bad {
    expect 1 <= bad.number <= text.lines().size
    return
  }

  lines = text.lines().map(line => spelling.tidy(line))
  first_words = lines.filter_map(line => unicode.words(line).first())
  expect book.observations.size
    == first_words.count(word => not word.starts_with("#") and word != "withdraw")
}

// Whether a file that names just these two features is refused for it.
fn is_refused(first: Str, second: Str) -> Bool {
  book = parse("A: \"{first}\" cuts \"{second}\"") catch _ { return true }
  expect book.observations == [Observation("A", first, :cuts, second)]
  false
}

// The words in each row differ only by a slip of case, and no two rows do.
const word_rows: List<List<Text>> = [
  ["shale", "Shale", "SHALE", "shalE"],
  ["trc", "TRc", "Trc"],
  ["île", "Île", "ÎLE"],
  ["ile", "Ile"],
  ["туф", "Туф", "ТУФ"],
  ["ту\u{301}ф", "Ту\u{301}ф", "ТУ\u{301}Ф"],
  ["λάβας", "Λάβας", "ΛΆΒΑΣ"],
  ["a"],
  ["A"],
  ["Tr"],
  ["TR"],
  ["él"],
  ["Él"],
  ["ю\u{301}г"],
  ["Ю\u{301}г"],
  ["층b"],
  ["층B"],
  ["1.2"],
  ["1,2"],
  ["12"],
  [".12"],
]

const joints = [" ", "-", "2", ". "]
const endings = ["", ".", ",", ";", "...", ".,", " ;"]

// A word for each of two names, from the same row unless `other_row` is given.
type WordPair { row: u8, other_row: u8?, first: u8, second: u8, joint: u8 }
type WordPairs = List<WordPair> where 1 <= it.size <= 3

fn pick<T>(choices: [T], number: u8) -> read T { choices[Int(number) % choices.size] }

test "two features are refused exactly when slips are all that tell them apart" (
  pairs: WordPairs,
  first_ending: u8,
  second_ending: u8,
) {
  var first = "", second = "", is_one_feature = true
  for at, pair in pairs {
    (row, other_row) = (pick(word_rows, pair.row), pick(word_rows, pair.other_row else pair.row))
    joint = if at == 0 { "" } else { pick(joints, pair.joint) }
    first.add("{joint}{pick(row, pair.first)}")
    second.add("{joint}{pick(other_row, pair.second)}")
    if row != other_row { is_one_feature = false }
  }

  first.add(pick(endings, first_ending))
  second.add(pick(endings, second_ending))
  expect is_refused(first, second) == (is_one_feature and first != second)
}

test "two words are refused exactly when they're in one row" {
  for row in word_rows {
    for other_row in word_rows {
      for first in row {
        for second in other_row {
          expect is_refused(first, second) == (row == other_row and first != second)
        }
      }
    }
  }
}

// This takes its letters from Unicode's data, so it has every script.
test "the case of any letter is a slip in a run of three, and not in a run of two" {
  ranges = unicode.category_ranges("LC") else panic("an unknown category")
  for range in ranges.chunks(2) {
    for code in range[0]..=range[1] {
      letter = unicode.nfc("{Char.of(u32(code)) else panic("a surrogate")}")
      for recased in [unicode.nfc(unicode.upper(letter)), unicode.nfc(unicode.lower(letter))] {
        if recased == letter { continue }
        expect is_refused("{letter}zz", "{recased}zz") and is_refused("zz{letter}", "zz{recased}")
        expect not is_refused("bed z{letter}", "bed z{recased}")
      }
    }
  }
}

test "two letters that share a capital still tell names apart" {
  expect is_refused("Löß", "LÖSS") and is_refused("Löss", "LÖSS")
  expect is_refused("Weißwasser", "WEISSWASSER") and is_refused("Löß", "löß.")
  expect not is_refused("Löß", "Löss") and not is_refused("Maße", "masse")

  // In Turkish, the capital of i is İ, and the capital of ı is I.
  expect is_refused("Kireçtaşı", "KİREÇTAŞI") and is_refused("ince", "İnce")
  expect not is_refused("kır", "kir") and not is_refused("Ince", "İnce")
}

test "a full stop, a comma or a semicolon of any script is a slip, but only at the end" {
  for stop in ".,;。、，．；｡﹒،؛۔։।።".chars {
    expect is_refused("砂岩{stop}", "砂岩") and is_refused("2a{stop}", "2a;{stop}")
    expect not is_refused("1{stop}2", "12") and not is_refused("{stop}5", "5")
  }

  for other in ":?!')-".chars { expect not is_refused("chalk{other}", "chalk") }
}

test "labels aren't searched for slips" {
  expect parse("Obs1: x cuts y\nobs1: x cuts y\nobs1.: Obs1 cuts y").observations.size == 3
}
