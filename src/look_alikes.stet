// Finds two names that a reader would take for one. Unlike the differences that `spelling.tidy`
// removes, these have no right spelling to settle on, so the user has to choose.
import unicode
import ./spelling

// The positions of two different names that have the same shape, the earlier one first.
pub fn find_pair(names: [Str]) -> (Size, Size)? {
  claim if result is some((i, j)) { i < j < names.size and are_alike(names[i], names[j]) }
  claim if result is none {
    every a in names {
      every b in names { not are_alike(a, b) }
    }
  }

  // Most names are plain, and are their own shape, so only the others are stored.
  var first_with_shape = Map<Text, Size>()
  for at, name in names {
    invariant every shape, i in first_with_shape {
      i < at and not is_plain(names[i]) and shape_of(names[i]) == shape
    }

    invariant every each in names[..at] {
      is_plain(each) or (first_with_shape.get(shape_of(each)) is some(i) and names[i] == each)
    }

    if is_plain(name) { continue }
    first = first_with_shape.get_or_insert(shape_of(name), at)
    if names[first] != name { return (first, at) }
  }

  for at, name in names {
    invariant every each in names[..at] { not (is_plain(each) and first_with_shape.has(each)) }

    if is_plain(name) and first_with_shape.get(name) is some(other) {
      return (min(at, other), max(at, other))
    }
  }

  none
}

pub fn are_alike(first: Str, second: Str) -> Bool {
  first != second and shape_of(first) == shape_of(second)
}

fn is_plain(name: Str) -> Bool {
  name.bytes.all(byte => byte < 128 and byte is not '"' | '\'' | '`')
}

// Spells a name in ASCII where that looks the same, and leaves off any quotes around it.
fn shape_of(name: Str) -> Text {
  if is_plain(name) { return name }

  var shape = ""
  for c in unicode.nfd(name).chars {
    if is_variant_form(c) { shape.add(unicode.nfkd("{c}")) } else { shape.push_char(twin_of(c)) }
  }

  // A single quote by itself is a prime, so A and A' are plainly two beds.
  if shape.strip_prefix("'")?.strip_suffix("'") is some(inside) { return inside }
  shape.trim_chars("\"")
}

// The micro sign, a ligature such as fi, or fullwidth ASCII.
fn is_variant_form(c: Char) -> Bool {
  c is '\u{b5}' | '\u{fb00}'..='\u{fb06}' | '\u{ff01}'..='\u{ff5e}'
}

// The ASCII that a dash, a quote, or a Cyrillic or Greek letter looks like. Others stay as they
// are.
fn twin_of(c: Char) -> Char {
  match c {
    '\u{2010}'..='\u{2015}' | '\u{2212}' => '-'
    '`' | '\u{b4}' | '\u{2b9}'..='\u{2bc}' | '\u{2018}'..='\u{201b}' | '\u{2032}' => '\''
    _ if c == '\u{2033}' or spelling.is_double_quote(c) => '"'
    '\u{410}' | '\u{391}' => 'A'
    '\u{412}' | '\u{392}' => 'B'
    '\u{421}' => 'C'
    '\u{415}' | '\u{395}' => 'E'
    '\u{41d}' | '\u{397}' => 'H'
    '\u{406}' | '\u{399}' => 'I'
    '\u{408}' => 'J'
    '\u{41a}' | '\u{39a}' => 'K'
    '\u{41c}' | '\u{39c}' => 'M'
    '\u{39d}' => 'N'
    '\u{41e}' | '\u{39f}' => 'O'
    '\u{420}' | '\u{3a1}' => 'P'
    '\u{405}' => 'S'
    '\u{422}' | '\u{3a4}' => 'T'
    '\u{425}' | '\u{3a7}' => 'X'
    '\u{423}' | '\u{3a5}' => 'Y'
    '\u{396}' => 'Z'
    '\u{430}' => 'a'
    '\u{441}' => 'c'
    '\u{435}' => 'e'
    '\u{456}' => 'i'
    '\u{458}' => 'j'
    '\u{43e}' | '\u{3bf}' => 'o'
    '\u{440}' => 'p'
    '\u{455}' => 's'
    '\u{3bd}' => 'v'
    '\u{445}' => 'x'
    '\u{443}' => 'y'
    else => c
  }
}
