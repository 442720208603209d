// What the lines of a field file say. Only claims use this module.
part proofs/field_format

import ./observation { Observation, Relation }
import ./spelling { tidied }

pub spec fn is_stated_in(lines: [Str], seen: Observation) -> Bool {
  any line in lines { states(line, seen) }
}

pub spec fn is_withdrawn_in(lines: [Str], label: Str) -> Bool {
  any line in lines { withdraws(line, label) }
}

pub spec fn is_label_in(lines: [Str], label: Str) -> Bool {
  any seen: Observation { is_stated_in(lines, seen) and seen.label == label }
}

pub spec fn has_distinct_labels(lines: [Str]) -> Bool {
  every at, line in lines {
    every seen: Observation {
      if states(line, seen) { not is_label_in(lines[..at], seen.label) }
    }
  }
}

// The line is `LABEL: SUBJECT RELATION OBJECT`, with each part as it is in `seen`.
pub spec fn states(line: Str, seen: Observation) -> Bool {
  words_of(tidied(line)) is some([heading, subject, verb, object])
    and label_in(heading) is some(label)
    and label == seen.label
    and subject == seen.subject
    and verb == seen.relation.name
    and object == seen.object
}

pub spec fn has_label(line: Str, label: Str) -> Bool {
  any seen: Observation { states(line, seen) and seen.label == label }
}

pub spec fn has_feature(line: Str, name: Str) -> Bool {
  any seen: Observation {
    states(line, seen) and (seen.subject == name or seen.object == name)
  }
}

pub spec fn has_label_or_feature(line: Str, name: Str) -> Bool {
  has_label(line, name) or has_feature(line, name)
}

// The line is `withdraw LABEL`.
pub spec fn withdraws(line: Str, label: Str) -> Bool {
  words_of(tidied(line)) is some([keyword, named]) and keyword == "withdraw" and named == label
}

// The line is empty, or only a comment.
pub spec fn says_nothing(line: Str) -> Bool { words_of(tidied(line)) is some([]) }

// The line has one of those three forms, and no control character.
pub spec fn is_well_formed(line: Str) -> Bool {
  if any c in line.chars { c != '\t' and c.is_unsafe_to_print() } { return false }
  match words_of(tidied(line)) {
    some([]) => true
    some([keyword, _]) => keyword == "withdraw"
    some([heading, _, verb, _]) => label_in(heading) is not none
      and any relation in Relation.all { verb == relation.name }
    else => false
  }
}

spec fn label_in(heading: [u8]) -> [u8]? {
  label = (try heading.strip_suffix(":")).trim()
  if label.is_empty() { none } else { some(label) }
}

// The words of a tidy line, up to any comment, or none if they can't be read.
pub spec fn words_of(text: [u8]) -> List<List<u8>>? {
  decreases text.size

  rest = text.trim_start_chars(" ")
  if rest.starts_with("\"") {
    (inside, some(after)) = rest[1..].cut('"') else return none
    if inside.trim().is_empty() { return none }
    return [inside.trim()] + (try words_of(after))
  }

  (word, after) = rest.cut(' ')
  if every byte in word { byte == '#' } { return some([]) }
  if word.has('#') or spelling.holds_stray_quote(word) { return none }
  [word] + (try words_of(after else []))
}

// A word from the side of the person who writes it.
pub spec data Word { meant: List<u8>, is_quoted: Bool }

// Quotes can go around any name that has no straight quote of its own. It needs them if it has a
// space, a # or a stray quote.
pub spec fn Word.is_valid(self) -> Bool {
  needs_quotes = @meant.has(' ') or @meant.has('#') or spelling.holds_stray_quote(@meant)
  @meant.size > 0
    and @meant.trim() == @meant
    and not @meant.has('"')
    and (@is_quoted or not needs_quotes)
}

pub spec fn Word.written(self) -> List<u8> {
  if @is_quoted { ['"'] + @meant + ['"'] } else { @meant }
}

// What may follow the last word.
pub spec fn is_ending(text: [u8]) -> Bool { text.is_empty() or text.starts_with(" # ") }

// Four words read back as they were meant, whichever are quoted and whatever the comment says.
pub proof fn four_words_read_back(a: Word, b: Word, c: Word, d: Word, ending: [u8]) {
  require a.is_valid() and b.is_valid() and c.is_valid() and d.is_valid() and is_ending(ending)
  claim words_of(a.written() + " " + b.written() + " " + c.written() + " " + d.written() + ending)
    == some([a.meant, b.meant, c.meant, d.meant])

  two_words_read_back(c, d, ending)
  last_two = c.written() + " " + d.written() + ending
  word_comes_first(b, last_two)
  word_comes_first(a, b.written() + " " + last_two)
}

pub proof fn two_words_read_back(a: Word, b: Word, ending: [u8]) {
  require a.is_valid() and b.is_valid() and is_ending(ending)
  claim words_of(a.written() + " " + b.written() + ending) == some([a.meant, b.meant])

  ending_has_no_words(ending)
  word_reads_back(b, ending)
  word_comes_first(a, b.written() + ending)
}
