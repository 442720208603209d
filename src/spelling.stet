// Gives one spelling to text that can be typed in several ways. Two names that look the same would
// hide a conflict if they were two features.
part proofs/spelling

import unicode

// Drops what can't be seen, leaves single spaces between words, and joins accents to their letters.
pub fn tidy(text: Str) -> Text {
  claim result == tidied(text)

  unicode.nfc(as_seen(text)).trim()
}

fn as_seen(text: Str) -> Text {
  claim result == seen_after([], utf8_chars(text))

  var seen = ""
  for c in text.chars {
    invariant seen_after(seen, utf8_chars(_rest)) == seen_after([], utf8_chars(text))

    match look_of(c) {
      :visible => seen.push_char(c)
      :blank => if not seen.ends_with(" ") { seen.push(' ') }
      :invisible => {}
    }
  }

  seen
}

type Look = visible | blank | invisible

fn look_of(c: Char) -> Look {
  claim if unicode.is_default_ignorable(c) or c.is_space() { result is not :visible }

  match c {
    '!'..='~' => :visible
    // Unicode doesn't call these spaces: a Braille blank, two Hangul fillers and a null notehead.
    '\u{2800}' | '\u{3164}' | '\u{ffa0}' | '\u{1d159}' => :blank
    // An annotation or a picture leaves these behind when it's pasted as text.
    '\u{fff9}'..='\u{fffc}' => :invisible
    _ if c.is_space() => :blank
    _ if unicode.is_default_ignorable(c) => :invisible
    else => :visible
  }
}

// Whether there's a double quote of any style, other than one that marks inches, as in 6"-bed.
pub fn has_stray_quote(word: Str) -> Bool {
  claim result == holds_stray_quote(word)

  var follows_digit = false
  for c in word.chars {
    if is_double_quote(c) and not follows_digit { return true }
    follows_digit = c.is_digit()
  }

  false
}

// The straight one, guillemets, and the curly, East Asian and ornamental ones.
pub fn is_double_quote(c: Char) -> Bool {
  c is '"' | '\u{ab}' | '\u{bb}' | '\u{201c}'..='\u{201f}' | '\u{2e42}'
    or c is '\u{301d}'..='\u{301f}' | '\u{ff02}'
    or c is '\u{275d}' | '\u{275e}' | '\u{2760}' | '\u{1f676}'..='\u{1f678}'
}

// What `tidy` returns, for claims to use.
pub spec fn tidied(text: [u8]) -> [u8] { unicode.nfc_spec(seen_after([], utf8_chars(text))).trim() }

spec fn seen_after(seen: [u8], codes: [Int]) -> [u8] {
  code = codes.first() else return seen
  c = char_of(code)
  match look_of(c) {
    :visible => seen_after(seen + utf8_of(Int(c)), codes[1..])
    :blank if not seen.ends_with(" ") => seen_after(seen + [' '], codes[1..])
    :blank | :invisible => seen_after(seen, codes[1..])
  }
}

// What `has_stray_quote` returns, for claims to use.
pub spec fn holds_stray_quote(word: [u8]) -> Bool { has_stray_from(utf8_chars(word), false) }

spec fn has_stray_from(codes: [Int], follows_digit: Bool) -> Bool {
  code = codes.first() else return false
  (is_double_quote(char_of(code)) and not follows_digit)
    or has_stray_from(codes[1..], '0' <= code <= '9')
}

spec fn char_of(code: Int) -> Char { Char.of(u32.of(code) else 0xfffd) else '\u{fffd}' }

// A zero-width space, a byte order mark or the like changes nothing, wherever it's put.
pub proof fn invisible_is_ignored(before: Str, mark: Char, after: Str) {
  require mark is '\u{200b}' | '\u{feff}' or look_of(mark) is :invisible
  claim tidied(before.bytes + utf8_of(Int(mark)) + after.bytes)
    == tidied(before.bytes + after.bytes)

  utf8_push(before, Int(mark))
  invisible_is_skipped([], utf8_chars(before), mark, utf8_chars(after))
}

// Printable ASCII, with single spaces between its words, is left just as it is.
pub proof fn plain_text_is_kept(text: [u8]) {
  require is_single_spaced_ascii(text) and text.trim() == text
  claim tidied(text) == text

  plain_is_seen(text, 0)
}

spec fn is_single_spaced_ascii(text: [u8]) -> Bool {
  every at, byte in text {
    ' ' <= byte <= '~' and not (byte == ' ' and text.get(at - 1) == ' ')
  }
}
