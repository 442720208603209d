// What the lines of a field file say. Only claims use this module.
part proofs/field_format

import ./spelling

// The words of a tidy line, up to any comment, or none if they can't be read.
pub spec fn words_of(text: [u8]) -> List<List<u8>>? {
  decreases text.size

  rest = text.trim_start_chars(" ")
  if rest.starts_with("\"") {
    (inside, some(after)) = rest[1..].cut('"') else return none
    if inside.trim().is_empty() { return none }
    return [inside.trim()] + (try words_of(after))
  }

  (word, after) = rest.cut(' ')
  if every byte in word { byte == '#' } { return some([]) }
  if word.has('#') or spelling.holds_stray_quote(word) { return none }
  [word] + (try words_of(after else []))
}

// A word from the side of the person who writes it.
pub spec data Word { meant: List<u8>, is_quoted: Bool }

// Quotes can go around any name that has no straight quote of its own. It needs them if it has a
// space, a # or a stray quote.
pub spec fn Word.is_valid(self) -> Bool {
  needs_quotes = @meant.has(' ') or @meant.has('#') or spelling.holds_stray_quote(@meant)
  @meant.size > 0
    and @meant.trim() == @meant
    and not @meant.has('"')
    and (@is_quoted or not needs_quotes)
}

pub spec fn Word.written(self) -> List<u8> {
  if @is_quoted { ['"'] + @meant + ['"'] } else { @meant }
}

// What may follow the last word.
pub spec fn is_ending(text: [u8]) -> Bool { text.is_empty() or text.starts_with(" # ") }

// Four words read back as they were meant, whichever are quoted and whatever the comment says.
pub proof fn four_words_read_back(a: Word, b: Word, c: Word, d: Word, ending: [u8]) {
  require a.is_valid() and b.is_valid() and c.is_valid() and d.is_valid() and is_ending(ending)
  claim words_of(a.written() + " " + b.written() + " " + c.written() + " " + d.written() + ending)
    == some([a.meant, b.meant, c.meant, d.meant])

  two_words_read_back(c, d, ending)
  last_two = c.written() + " " + d.written() + ending
  word_comes_first(b, last_two)
  word_comes_first(a, b.written() + " " + last_two)
}

pub proof fn two_words_read_back(a: Word, b: Word, ending: [u8]) {
  require a.is_valid() and b.is_valid() and is_ending(ending)
  claim words_of(a.written() + " " + b.written() + ending) == some([a.meant, b.meant])

  ending_has_no_words(ending)
  word_reads_back(b, ending)
  word_comes_first(a, b.written() + ending)
}
