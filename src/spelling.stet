// Gives one spelling to text that can be typed in several ways. Two names that look the same would
// hide a conflict if they were two features.
import unicode

// Drops what can't be seen, leaves single spaces between words, and joins accents to their letters.
pub fn tidy(text: Str) -> Text { unicode.nfc(as_seen(text)).trim() }

fn as_seen(text: Str) -> Text {
  var seen = ""
  for c in text.chars {
    match look_of(c) {
      :visible => seen.push_char(c)
      :blank => if not seen.ends_with(" ") { seen.push(' ') }
      :invisible => {}
    }
  }

  seen
}

type Look = visible | blank | invisible

fn look_of(c: Char) -> Look {
  match c {
    '!'..='~' => :visible
    // Unicode doesn't call these spaces: a Braille blank, two Hangul fillers and a null notehead.
    '\u{2800}' | '\u{3164}' | '\u{ffa0}' | '\u{1d159}' => :blank
    // An annotation or a picture leaves these behind when it's pasted as text.
    '\u{fff9}'..='\u{fffc}' => :invisible
    _ if c.is_space() => :blank
    _ if unicode.is_default_ignorable(c) => :invisible
    else => :visible
  }
}

// Whether there's a double quote of any style, other than one that marks inches, as in 6"-bed.
pub spec fn holds_stray_quote(word: [u8]) -> Bool { has_stray_from(utf8_chars(word), false) }

spec fn has_stray_from(codes: [Int], follows_digit: Bool) -> Bool {
  code = codes.first() else return false
  (is_double_quote(char_of(code)) and not follows_digit)
    or has_stray_from(codes[1..], '0' <= code <= '9')
}

spec fn char_of(code: Int) -> Char { Char.of(u32.of(code) else 0xfffd) else '\u{fffd}' }

pub fn has_stray_quote(word: Str) -> Bool {
  claim result == holds_stray_quote(word)

  var follows_digit = false
  for c in word.chars {
    invariant holds_stray_quote(word) == has_stray_from(utf8_chars(_rest), follows_digit)

    if is_double_quote(c) and not follows_digit { return true }
    follows_digit = c.is_digit()
  }

  false
}

// The straight one, guillemets, the four curly ones and the fullwidth one.
pub fn is_double_quote(c: Char) -> Bool {
  c is '"' | '\u{ab}' | '\u{bb}' | '\u{201c}'..='\u{201f}' | '\u{ff02}'
}
