// Says which two names a reader would take for one. Unlike the differences that `spelling.tidy`
// removes, these have no right spelling to settle on, so the user has to choose.
import unicode
import ./spelling

pub fn are_alike(first: Str, second: Str) -> Bool {
  first != second and shape_of(first) == shape_of(second)
}

pub fn is_ascii_without_quotes(name: Str) -> Bool {
  name.bytes.all(byte => byte < 128 and byte is not '"' | '\'' | '`')
}

// Spells a name in ASCII where that looks the same, and leaves off any quotes around it.
pub fn shape_of(name: Str) -> Text {
  if is_ascii_without_quotes(name) { return name }

  var shape = ""
  for c in unicode.nfd(name).chars {
    if spelled_out(c) is some(parts) {
      for part in parts.chars { shape.push_char(twin_of(part)) }
    } else {
      shape.push_char(twin_of(c))
    }
  }

  // Inches can be marked by a double quote, or by two single ones.
  unquoted(shape).replace("\"", "''")
}

const double_quote_or_space = ascii_set("\" ")

// A single quote only comes off as one of a pair. By itself it's a prime, and A and A' are plainly
// two beds.
fn unquoted(name: Str) -> Str {
  var inside = name.trim_chars(double_quote_or_space)
  while inside.strip_prefix("'")?.strip_suffix("'") is some(rest) {
    inside = rest.trim_chars(double_quote_or_space)
  }

  inside
}

// The ordinary characters that a ligature or a variant form stands for. A subscript isn't one,
// since it doesn't look like them.
fn spelled_out(c: Char) -> Text? {
  match c {
    'æ' => "ae"
    'Æ' => "AE"
    'œ' => "oe"
    'Œ' => "OE"
    // The ligatures that Unicode can take apart, such as ij and fi.
    '\u{132}' | '\u{133}' | '\u{fb00}'..='\u{fb06}' => unicode.nfkd("{c}")
    // The micro sign, a triple prime and the Roman numerals.
    '\u{b5}' | '\u{2034}' | '\u{2160}'..='\u{217f}' => unicode.nfkd("{c}")
    // Vertical corner brackets, and fullwidth and halfwidth forms.
    '\u{fe41}'..='\u{fe44}' | '\u{ff01}'..='\u{ffee}' => unicode.nfkd("{c}")
    else => none
  }
}

// The ASCII that a dash, a quote, or a Cyrillic or Greek letter looks like. Others stay as they
// are.
fn twin_of(c: Char) -> Char {
  match c {
    '\u{2d7}' | '\u{2043}' | '\u{2212}' => '-'
    _ if unicode.category(c) is :dash_punctuation => '-'
    // Accents and primes, and then curly, angled and ornamental quotes.
    '`' | '\u{b4}' | '\u{2b9}' | '\u{2bb}' | '\u{2bc}' | '\u{2032}' => '\''
    '\u{2018}'..='\u{201b}' | '\u{2039}' | '\u{203a}' => '\''
    '\u{275b}' | '\u{275c}' | '\u{275f}' | '\u{276e}' | '\u{276f}' => '\''
    // Double primes, and the brackets that Chinese and Japanese use as quotes.
    '\u{2ba}' | '\u{2ee}' | '\u{2033}' | '\u{300a}'..='\u{300f}' => '"'
    _ if spelling.is_double_quote(c) => '"'
    '\u{410}' | '\u{391}' => 'A'
    '\u{412}' | '\u{392}' => 'B'
    '\u{421}' => 'C'
    '\u{415}' | '\u{395}' => 'E'
    '\u{41d}' | '\u{397}' => 'H'
    '\u{406}' | '\u{399}' => 'I'
    '\u{408}' => 'J'
    '\u{41a}' | '\u{39a}' => 'K'
    '\u{41c}' | '\u{39c}' => 'M'
    '\u{39d}' => 'N'
    '\u{41e}' | '\u{39f}' => 'O'
    '\u{420}' | '\u{3a1}' => 'P'
    '\u{405}' => 'S'
    '\u{422}' | '\u{3a4}' => 'T'
    '\u{425}' | '\u{3a7}' => 'X'
    '\u{423}' | '\u{3a5}' => 'Y'
    '\u{396}' => 'Z'
    '\u{430}' => 'a'
    '\u{441}' => 'c'
    '\u{435}' => 'e'
    '\u{456}' => 'i'
    '\u{458}' => 'j'
    '\u{43e}' | '\u{3bf}' => 'o'
    '\u{440}' => 'p'
    '\u{455}' => 's'
    '\u{3bd}' => 'v'
    '\u{445}' => 'x'
    '\u{443}' => 'y'
    else => c
  }
}
