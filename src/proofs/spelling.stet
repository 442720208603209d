// The inductions behind the claims about tidying.
part of spelling

proof fn invisible_is_skipped(seen: [u8], before: [Int], mark: Char, after: [Int]) {
  require look_of(mark) is :invisible
  decreases before.size
  claim seen_after(seen, before + [Int(mark)] + after) == seen_after(seen, before + after)

  if before.first() is some(code) {
    invisible_is_skipped(seen + utf8_of(Int(char_of(code))), before[1..], mark, after)
    invisible_is_skipped(seen + [' '], before[1..], mark, after)
    invisible_is_skipped(seen, before[1..], mark, after)
  }
}

proof fn plain_is_seen(text: [u8], at: Int) {
  require is_single_spaced_ascii(text) and 0 <= at <= text.size
  decreases text.size - at
  claim seen_after(text[..at], utf8_chars(text[at..])) == text

  if at < text.size { plain_is_seen(text, at + 1) }
}
