// Why what's written reads back, a word at a time.
part of field_format

proof fn space_is_skipped(rest: [u8]) { claim words_of([' '] + rest) == words_of(rest) }

proof fn ending_has_no_words(ending: [u8]) {
  require is_ending(ending)
  claim words_of(ending) is some([])
}

proof fn word_reads_back(word: Word, rest: [u8]) {
  require word.is_valid() and (rest.is_empty() or rest[0] == ' ')
  claim if words_of(rest) is some(more) {
    words_of(word.written() + rest) == some([word.meant] + more)
  }

  text = word.written() + rest
  prove text.trim_start_chars(" ") == text
  if word.is_quoted {
    prove text[1..].cut('"') is (inside, some(after)) and inside == word.meant and after == rest
  } else if rest.size > 0 {
    space_is_skipped(rest[1..])
    prove [' '] + rest[1..] == rest
    prove text.cut(' ') is (before, some(after)) and before == word.meant and after == rest[1..]
  }
}

proof fn word_comes_first(word: Word, rest: [u8]) {
  require word.is_valid()
  claim if words_of(rest) is some(more) {
    words_of(word.written() + " " + rest) == some([word.meant] + more)
  }

  space_is_skipped(rest)
  word_reads_back(word, [' '] + rest)
}
