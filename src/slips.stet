// Says which two names differ only by a slip in typing: the case of a word, as in Shale and shale,
// or a stop at the end, as in chalk. and chalk. A stop is a full stop, a comma or a semicolon.
import unicode

// In a shorter run of letters, case tells beds apart, as in 2a and 2A, or Tr and TR.
const min_word_letters = 3

pub fn differ_by_slip(first: Str, second: Str) -> Bool {
  first != second and key_of(first) == key_of(second) and have_same_letters(first, second)
}

pub fn is_ascii_without_capitals_or_stops(name: Str) -> Bool {
  name.bytes.all(byte => byte < 128 and byte is not 'A'..='Z') and without_stops(name) == name
}

// What's left of a name without the stops at its end, or the case of its words.
pub fn key_of(name: Str) -> Text {
  if is_ascii_without_capitals_or_stops(name) { return name }

  var key = "", rest = without_stops(name)
  while not rest.is_empty() {
    (run, after_run) = unicode.split_prefix_where(rest, is_letter_or_accent)
    (gap, after_gap) = unicode.split_prefix_where(after_run, c => not is_letter_or_accent(c))
    if is_word(run) { key.add(folded(run)) } else { key.add(run) }
    key.add(gap)
    rest = after_gap
  }

  key
}

// A space before a stop goes with it, since no name ends in a space.
fn without_stops(name: Str) -> Str {
  unicode.split_suffix_where(name, c => c == ' ' or is_stop(c)).0
}

fn is_stop(c: Char) -> Bool {
  match c {
    '.' | ',' | ';' => true
    // East Asian ones, and their vertical, small, fullwidth and halfwidth forms.
    '\u{3001}' | '\u{3002}' | '\u{fe10}'..='\u{fe12}' | '\u{fe14}' => true
    '\u{fe50}'..='\u{fe52}' | '\u{fe54}' => true
    '\u{ff0c}' | '\u{ff0e}' | '\u{ff1b}' | '\u{ff61}' | '\u{ff64}' => true
    // Armenian and Arabic ones, and then Devanagari and Ethiopic.
    '\u{55d}' | '\u{589}' | '\u{60c}' | '\u{61b}' | '\u{6d4}' => true
    '\u{964}' | '\u{1362}'..='\u{1364}' => true
    else => false
  }
}

// Some accents stay separate characters even in a tidy name.
fn is_letter_or_accent(c: Char) -> Bool {
  unicode.is_letter(c) or unicode.category(c) is :nonspacing_mark | :spacing_mark | :enclosing_mark
}

fn is_word(run: Str) -> Bool {
  var letters = 0
  for c in run.chars {
    if unicode.is_letter(c) { letters += 1 }
  }

  letters >= min_word_letters
}

// One spelling for letters in any case. Unicode doesn't fold Turkish's dotless ı or dotted İ to i.
fn folded(letters: Str) -> Text {
  if letters.is_ascii() { return letters.lower_ascii() }
  unicode.fold_full(unicode.nfd(letters)).replace("\u{131}", "i").replace("i\u{307}", "i")
}

// Folding also merges letters that only share a capital, such as ß and ss, or ı and i. So two names
// with one key must still have the same letter, or else a change of case, at each place.
fn have_same_letters(first: Str, second: Str) -> Bool {
  (ours, theirs) = (typed_letters(first), typed_letters(second))
  if ours.size != theirs.size { return false }
  for at, letter in ours {
    if letter != theirs[at] and case_of(letter) == case_of(theirs[at]) { return false }
  }

  true
}

// Each letter with its accents, once for each byte that it folds to, so that ß lines up with SS.
fn typed_letters(name: Str) -> List<Str> {
  var letters = List<Str>()
  for letter in unicode.graphemes(without_stops(name)) {
    letters.grow_by(folded(letter).size, letter)
  }

  letters
}

type Case = lower | upper | other

fn case_of(letter: Str) -> Case {
  match letter.chars.first() {
    some(c) if unicode.is_lower(c) => :lower
    some(c) if unicode.is_upper(c) => :upper
    else => :other
  }
}
