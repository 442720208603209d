import unicode
import server/scenarios { CommandResult, run_command, write_file }
import ./field_file { expect_refusal, parse }
import ./main { refusal, with_outcrops, with_tool }
import ./mixups { Mention, Mixup }

// The names in each row look alike, and no two rows do.
const rows: List<List<Text>> = [
  ["coal", "c\u{43e}al", "c\u{3bf}al", "\u{ff43}oal", "'coal'", "\u{2018}coal\u{2019}", "`coal`"],
  ["Coal", "\u{421}oal"],
  ["bed2", "bed2\"", "bed2\u{201d}", "\u{201c}bed2\u{201d}"],
  ["bed\u{2082}"],
  ["6\"-bed", "6\u{201d}-bed", "6\u{2033}-bed", "6\u{2ba}-bed", "6''-bed"],
  ["6'-bed", "6\u{2b9}-bed"],
  ["6-bed", "6\u{2011}bed", "6\u{2013}bed", "6\u{2212}bed"],
  ["A", "\u{410}", "\u{391}"],
  ["A'", "A\u{2019}", "A\u{2032}"],
  ["A''", "A\u{2032}\u{2032}"],
  ["A'''", "A\u{2034}"],
  ["flint", "\u{fb02}int"],
  ["lo\u{eb}ss", "lo\u{451}ss"],
  ["loess", "l\u{153}ss"],
  ["palaeosol", "pal\u{e6}osol"],
  ["сланец"],
  ["砂岩"],
]

fn names_with_rows() -> List<(Text, Int)> {
  var names = List<(Text, Int)>()
  for at, row in rows { names.append(row.map(name => (name, Int(at)))) }
  names
}

fn find_pair(names: [Str]) -> (Size, Size)? {
  Mixup.look_alike.find_pair(names.map(name => Mention { name, line_number: 1 }))
}

test "two names are a pair exactly when they differ and look alike" {
  for (first, first_row) in names_with_rows() {
    for (second, second_row) in names_with_rows() {
      found = find_pair([first, "shale", second])
      if first != second and first_row == second_row {
        expect found is some((0, 2))
      } else {
        expect found is none
      }
    }
  }
}

test "a pair is found among other names, in any order and with repeats" (picks: List<u8>) {
  all = names_with_rows()
  picked = picks.first_items(6).map(pick => all[Int(pick) % all.size])
  if find_pair(picked.map(each => each.0[..])) is some((i, j)) {
    expect i < j and picked[i].0 != picked[j].0 and picked[i].1 == picked[j].1
  } else {
    expect picked.all(a => picked.all(b => a.0 == b.0 or a.1 != b.1))
  }
}

test "Cyrillic and Greek letters take the shape of the Latin ones that they look like" {
  expect shape_of("АВЕЅІЈКМНОРСТУХаеѕіјорсух") == "ABESIJKMHOPCTYXaesijopcyx"
  expect shape_of("ΑΒΕΖΗΙΚΜΝΟΡΤΥΧον") == "ABEZHIKMNOPTYXov"
}

// These tests take their characters from Unicode's data, so they don't share our tables' omissions.
fn chars_in(ranges: [Int]) -> List<Char> {
  var chars = List<Char>()
  for range in ranges.chunks(2) {
    for code in range[0]..=range[1] { chars.push(Char.of(u32(code)) else panic("a surrogate")) }
  }

  chars
}

fn chars_with(property: Str) -> List<Char> {
  chars_in(unicode.property_ranges(property) else panic("an unknown property"))
}

test "a name in quotes of any style looks like the bare name, even spaced or nested" {
  // Unicode counts the ornaments as symbols.
  ornaments = chars_in([0x275b, 0x2760, 0x276e, 0x276f, 0x1f676, 0x1f678])
  marks = chars_with("Quotation_Mark") + ornaments
  for outer in marks {
    expect are_alike("{outer}coal{outer}", "coal")
    expect are_alike("{outer} coal {outer}", "coal")
    for inner in marks { expect are_alike("{outer}{inner}coal{inner}{outer}", "coal") }
  }
}

test "a dash of any style looks like a hyphen" {
  for dash in chars_with("Dash_Punctuation") {
    if dash != '-' { expect are_alike("6{dash}bed", "6-bed") }
  }
}

test "a ligature, a Roman numeral or a form of another width looks like what it stands for" {
  for c in chars_in([0x132, 0x133, 0x2160, 0x217f, 0xfb00, 0xfb06, 0xff01, 0xffee]) {
    name = "bed{c}2"
    if unicode.nfkc(name) != name { expect are_alike(name, unicode.nfkc(name)) }
  }
}

test "two labels or two features that only look the same are refused" {
  expect_refusal("\u{410}: y cuts x", :look_alike("\u{410}", "A", 1))
  expect_refusal("B: \u{443} cuts x", :look_alike("\u{443}", "y", 1))
  expect_refusal("B: y cuts 'x'", :look_alike("'x'", "x", 1))
  expect_refusal("B: bed2\" cuts bed2", :look_alike("bed2", "bed2\"", 2))
  expect parse("A: \u{410} cuts сланец") succeeds
}

test "a letter from another alphabet doesn't hide a conflict" with scenarios {
  with_tool(() => {
    write_file("mixed", "# Quarry\nA: a cuts b\n\nB: b cuts \u{430}\n")
    expect run_command("check mixed")
      == refusal("line 4: \"\u{430}\" looks like \"a\" on line 2, but has other characters")
  })
}

test "a rarer quote, dash or ligature doesn't hide a conflict" with scenarios {
  (first, second) = each(
    ("\u{301d}tuff\u{301e}", "tuff"),
    ("「凝灰岩」", "凝灰岩"),
    ("\"\u{ab} tuf \u{bb}\"", "tuf"),
    ("6\"-bed", "6''-bed"),
    ("A\u{fe63}1", "A-1"),
    ("l\u{153}ss", "loess"),
    ("unit-\u{2161}", "unit-II"),
  )

  with_tool(() => {
    write_file("mixed", "A: dike cuts {first}\nB: {second} cuts dike\n")
    got = run_command("check mixed")
    expect got.exit_code == 2 and got.stdout == ""
  })
}

test "a look-alike in a tie is refused too" with scenarios {
  with_tool(() => {
    write_file("mixed", "T1: a correlates \u{430}\n")
    expect run_command("check mixed")
      == refusal("line 1: \"\u{430}\" looks like \"a\" on line 1, but has other characters")
  })
}

test "a look-alike across files is refused, with both places" with scenarios {
  with_outcrops(() => {
    write_file("east.field", "\n\u{39d}1: till overlies shale\n")
    expect run_command("check ties.field --also north.field --also east.field") == refusal(
      "east.field: line 2: \"\u{39d}1\" looks like \"N1\" on line 2 of north.field, "
        + "but has other characters"
    )
  })
}
