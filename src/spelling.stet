// Gives one spelling to text that can be typed in several ways. Two names that look the same would
// hide a conflict if they were two features.
import unicode

// Drops what can't be seen, leaves single spaces between words, and joins accents to their letters.
pub fn tidy(text: Str) -> Text { unicode.nfc(as_seen(text)).trim() }

fn as_seen(text: Str) -> Text {
  var seen = ""
  for c in text.chars {
    match look_of(c) {
      :visible => seen.push_char(c)
      :blank => if not seen.ends_with(" ") { seen.push(' ') }
      :invisible => {}
    }
  }

  seen
}

type Look = visible | blank | invisible

fn look_of(c: Char) -> Look {
  match c {
    '!'..='~' => :visible
    // Unicode doesn't call these spaces: a Braille blank, two Hangul fillers and a null notehead.
    '\u{2800}' | '\u{3164}' | '\u{ffa0}' | '\u{1d159}' => :blank
    // An annotation or a picture leaves these behind when it's pasted as text.
    '\u{fff9}'..='\u{fffc}' => :invisible
    _ if c.is_space() => :blank
    _ if unicode.is_default_ignorable(c) => :invisible
    else => :visible
  }
}

// Whether there's a double quote of any style, other than one that marks inches, as in 6"-bed.
pub fn has_stray_quote(word: Str) -> Bool {
  var follows_digit = false
  for c in word.chars {
    if is_double_quote(c) and not follows_digit { return true }
    follows_digit = c.is_digit()
  }

  false
}

// The straight one, guillemets, the four curly ones and the fullwidth one.
pub fn is_double_quote(c: Char) -> Bool {
  c is '"' | '\u{ab}' | '\u{bb}' | '\u{201c}'..='\u{201f}' | '\u{ff02}'
}
