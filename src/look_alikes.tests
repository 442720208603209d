// The names in each row look alike, and no two rows do.
const rows: List<List<Text>> = [
  ["coal", "c\u{43e}al", "c\u{3bf}al", "\u{ff43}oal", "'coal'", "\u{2018}coal\u{2019}", "`coal`"],
  ["Coal", "\u{421}oal"],
  ["bed2", "bed2\"", "bed2\u{201d}", "\u{201c}bed2\u{201d}"],
  ["bed\u{2082}"],
  ["6\"-bed", "6\u{201d}-bed", "6\u{2033}-bed"],
  ["6-bed", "6\u{2011}bed", "6\u{2013}bed", "6\u{2212}bed"],
  ["A", "\u{410}", "\u{391}"],
  ["A'", "A\u{2019}", "A\u{2032}"],
  ["flint", "\u{fb02}int"],
  ["lo\u{eb}ss", "lo\u{451}ss"],
  ["loess"],
  ["сланец"],
  ["砂岩"],
]

fn names_with_rows() -> List<(Text, Int)> {
  var names = List<(Text, Int)>()
  for at, row in rows { names.append(row.map(name => (name, Int(at)))) }
  names
}

test "two names are a pair exactly when they differ and look alike" {
  for (first, first_row) in names_with_rows() {
    for (second, second_row) in names_with_rows() {
      found = find_pair([first, "shale", second])
      if first != second and first_row == second_row {
        expect found is some((0, 2))
      } else {
        expect found is none
      }
    }
  }
}

test "a pair is found among other names, in any order and with repeats" (picks: List<u8>) {
  all = names_with_rows()
  picked = picks.first_items(6).map(pick => all[Int(pick) % all.size])
  if find_pair(picked.map(each => each.0[..])) is some((i, j)) {
    expect i < j and picked[i].0 != picked[j].0 and picked[i].1 == picked[j].1
  } else {
    expect picked.all(a => picked.all(b => a.0 == b.0 or a.1 != b.1))
  }
}

test "Cyrillic and Greek letters take the shape of the Latin ones that they look like" {
  expect shape_of("АВЕЅІЈКМНОРСТУХаеѕіјорсух") == "ABESIJKMHOPCTYXaesijopcyx"
  expect shape_of("ΑΒΕΖΗΙΚΜΝΟΡΤΥΧον") == "ABEZHIKMNOPTYXov"
}
