import server/scenarios { CommandResult, run_command, write_file }
import ./field_file { parse }
import ./main { refusal, with_outcrops, with_tool }
import ./observation { Observation }

// Whether a file that names just these two features is refused for it.
fn is_refused(first: Str, second: Str) -> Bool {
  book = parse("A: \"{first}\" cuts \"{second}\"") catch _ { return true }
  expect book.observations == [Observation("A", first, :cuts, second)]
  false
}

// The words in each row differ only by a slip of case, and no two rows do.
const word_rows: List<List<Text>> = [
  ["shale", "Shale", "SHALE", "shalE"],
  ["trc", "TRc", "Trc"],
  ["île", "Île", "ÎLE"],
  ["ile", "Ile"],
  ["туф", "Туф", "ТУФ"],
  ["ту\u{301}ф", "Ту\u{301}ф", "ТУ\u{301}Ф"],
  ["λάβας", "Λάβας", "ΛΆΒΑΣ"],
  ["a"],
  ["A"],
  ["Tr"],
  ["TR"],
  ["él"],
  ["Él"],
  ["ю\u{301}г"],
  ["Ю\u{301}г"],
  ["층b"],
  ["층B"],
  ["1.2"],
  ["1,2"],
  ["12"],
  [".12"],
]

const joints = [" ", "-", "2", ". "]
const endings = ["", ".", ",", ";", "...", ".,", " ;"]

// A word for each of two names, from the same row unless `other_row` is given.
type WordPair { row: u8, other_row: u8?, first: u8, second: u8, joint: u8 }
type WordPairs = List<WordPair> where 1 <= it.size <= 3

fn pick<T>(choices: [T], number: u8) -> read T { choices[Int(number) % choices.size] }

test "two features are refused exactly when slips are all that tell them apart" (
  pairs: WordPairs,
  first_ending: u8,
  second_ending: u8,
) {
  var first = "", second = "", is_one_feature = true
  for at, pair in pairs {
    (row, other_row) = (pick(word_rows, pair.row), pick(word_rows, pair.other_row else pair.row))
    joint = if at == 0 { "" } else { pick(joints, pair.joint) }
    first.add("{joint}{pick(row, pair.first)}")
    second.add("{joint}{pick(other_row, pair.second)}")
    if row != other_row { is_one_feature = false }
  }

  first.add(pick(endings, first_ending))
  second.add(pick(endings, second_ending))
  expect is_refused(first, second) == (is_one_feature and first != second)
}

test "two words are refused exactly when they're in one row" {
  for row in word_rows {
    for other_row in word_rows {
      for first in row {
        for second in other_row {
          expect is_refused(first, second) == (row == other_row and first != second)
        }
      }
    }
  }
}

// This takes its letters from Unicode's data, so it has every script.
test "the case of any letter is a slip in a run of three, and not in a run of two" {
  ranges = unicode.category_ranges("LC") else panic("an unknown category")
  for range in ranges.chunks(2) {
    for code in range[0]..=range[1] {
      letter = unicode.nfc("{Char.of(u32(code)) else panic("a surrogate")}")
      for recased in [unicode.nfc(unicode.upper(letter)), unicode.nfc(unicode.lower(letter))] {
        if recased == letter { continue }
        expect is_refused("{letter}zz", "{recased}zz") and is_refused("zz{letter}", "zz{recased}")
        expect not is_refused("bed z{letter}", "bed z{recased}")
      }
    }
  }
}

test "two letters that share a capital still tell names apart" {
  expect is_refused("Löß", "LÖSS") and is_refused("Löss", "LÖSS")
  expect is_refused("Weißwasser", "WEISSWASSER") and is_refused("Löß", "löß.")
  expect not is_refused("Löß", "Löss") and not is_refused("Maße", "masse")

  // In Turkish, the capital of i is İ, and the capital of ı is I.
  expect is_refused("Kireçtaşı", "KİREÇTAŞI") and is_refused("ince", "İnce")
  expect not is_refused("kır", "kir") and not is_refused("Ince", "İnce")
}

test "a full stop, a comma or a semicolon of any script is a slip, but only at the end" {
  for stop in ".,;。、，．；｡﹒،؛۔։।።".chars {
    expect is_refused("砂岩{stop}", "砂岩") and is_refused("2a{stop}", "2a;{stop}")
    expect not is_refused("1{stop}2", "12") and not is_refused("{stop}5", "5")
  }

  for other in ":?!')-".chars { expect not is_refused("chalk{other}", "chalk") }
}

test "labels aren't searched for slips" {
  expect parse("Obs1: x cuts y\nobs1: x cuts y\nobs1.: Obs1 cuts y").observations.size == 3
}

pub fn slip_refusal(line: Int, name: Str, earlier: Str, earlier_line: Int = 1) -> CommandResult {
  refusal(
    "line {line}: \"{name}\" differs from \"{earlier}\" on line {earlier_line} only in case or "
      + "final punctuation: spell them the same, or rename one if they're two features"
  )
}

test "a capital letter or a full stop doesn't hide a conflict" with scenarios {
  with_tool(() => {
    write_file("capital", "S1: Shale overlies sandstone\nS2: sandstone overlies shale\n")
    expect run_command("check capital") == slip_refusal(2, "shale", "Shale")
    write_file("stop", "S1: shale overlies chalk.\nS2: chalk overlies shale\n")
    expect run_command("compare stop chalk shale") == slip_refusal(2, "chalk", "chalk.")
    write_file("russian", "S1: Туф overlies глина\nS2: глина overlies туф\n")
    expect run_command("check russian") == slip_refusal(2, "туф", "Туф")
    write_file("accent", "S1: Île overlies marl\n\nS2: marl overlies île\n")
    expect run_command("check accent") == slip_refusal(3, "île", "Île")
  })
}

test "a slip counts even in an observation that's withdrawn" with scenarios {
  text = "S1: \"ash 3\" overlies marl\nS2: marl overlies \"ASH 3;\"\n"
  with_tool(() => {
    write_file("both", text)
    expect run_command("check both -w S2") == slip_refusal(2, "ASH 3;", "ash 3")
    write_file("revised", text + "withdraw S2\n")
    expect run_command("check revised") == slip_refusal(2, "ASH 3;", "ash 3")
  })
}

test "case tells labels apart, and beds in a run of one or two letters" with scenarios {
  text = "S1: \"bed 2A\" overlies \"bed 2a\"\nS2: Tr overlies TR\ns1: \"bed 2a\" overlies Tr\n"
  stdout = """
    TR is older than bed 2A.
      S2: Tr overlies TR (superposition: TR is older)
      s1: bed 2a overlies Tr (superposition: Tr is older)
      S1: bed 2A overlies bed 2a (superposition: bed 2a is older)

    """

  with_tool(() => {
    write_file("short", text)
    expect run_command("compare short TR 'bed 2A'") == CommandResult { stdout }
  })
}

test "a name keeps its capitals and its full stops, and is asked for with them" with scenarios {
  stdout = """
    1.2 is younger than 12.
      S2: Morrison Fm. overlies 12 (superposition: 12 is older)
      S1: 1.2 overlies Morrison Fm. (superposition: Morrison Fm. is older)

    """

  with_tool(() => {
    write_file("stops", "S1: 1.2 overlies \"Morrison Fm.\"\nS2: \"Morrison Fm.\" overlies 12\n")
    expect run_command("compare stops 1.2 12") == CommandResult { stdout }
    expect run_command("compare stops 'Morrison Fm' 12")
      == refusal("no observation names the feature \"Morrison Fm\"")
    expect run_command("compare outcrop Shale vein")
      == refusal("no observation names the feature \"Shale\"")
  })
}

test "a slip in a tie is refused too" with scenarios {
  with_tool(() => {
    write_file("slip", "S1: ash overlies marl\nT1: Ash correlates tuff\n")
    expect run_command("check slip") == slip_refusal(2, "Ash", "ash")
  })
}

test "a slip across files is refused, with both places" with scenarios {
  with_outcrops(() => {
    write_file("east.field", "E1: sandstone overlies Shale\n")
    expect run_command("check ties.field --also north.field --also east.field") == refusal(
      `east.field: line 1: "Shale" differs from "shale" on line 3 of north.field only in case or `
        + "final punctuation: spell them the same, or rename one if they're two features"
    )
  })
}
