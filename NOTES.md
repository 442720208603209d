# Notes

## Open questions about the spec
- **Should a conflict block questions about features that it doesn't touch?** For now it does.
  Answering from the rest would set the conflicting observations aside, which only the user may do.
- **Should `Shale` and `shale` in one file be refused, as look-alikes are?** For now they're two
  features, since beds such as `2a` and `2A` may really differ. A slip in case can hide a conflict.
  So can a full stop or a comma after a name, as in `S1: shale overlies chalk.`, and so can `S0` for
  `SO`, or a Greek `Γ` for a Cyrillic `Г`. Refusing such pairs would also refuse some right files.
- **Should a comment be refused if it may have swallowed something?** For now it isn't. If files are
  joined, and the first ends in a comment with no line ending, the second's first observation
  becomes part of that comment. `bed # 3` is read as `bed`. And in `"dike  # width 6"`, the inch
  mark closes a quote that was left open, so the comment becomes part of the name.
- **Should `A` and `A″` be allowed in one file?** For now they're refused, since a double prime looks
  like a stray quote. `A''` is allowed beside `A`, and so it isn't seen as a look-alike of `A″`.

## Rules that must always hold
1. When I'm told that one feature is older than another, the observations cited are mine, I haven't
   withdrawn them, and they prove it.
2. I'm told "undetermined" exactly when my observations don't put the two features in order, so that
   either one could be the older.
3. If my observations can't all be true, I'm told so, and I'm given no ages.
4. The set that I'm asked to recheck really contradicts itself, and no smaller set does.
5. Every observation counts until I withdraw it. Withdrawing one removes only that one, and any
   conflict that remains is then reported.
6. A label means one observation.
7. In a field file, an invisible character, or a double quote or a comment that's stuck to a word,
   never turns one of my features or labels into two.

## Other rules that a user would notice
- A file and a question always give the same answer. Which of several equally small conflicts or
  equally short proofs is shown depends on the order of the observations.
- A proof is listed from the older feature to the younger, and a conflict in order around its loop.
- A feature related to itself, as in `A: dike cuts dike`, is accepted, and is a conflict of one.
- A feature compared with itself is neither older nor younger, which isn't "undetermined".
- A feature whose observations are all withdrawn is still known, and is undetermined.
- A withdrawn label stays in use. Withdrawing it again does nothing, and an unknown one is an error.
- In a field file and on the command line, names and labels that differ only in spacing, in how an
  accent was typed or in invisible characters are the same. Invisible ones, such as a zero-width
  space, a joiner or a byte order mark, are dropped. The library's own calls compare names exactly.
- A field file is refused if it has a control character other than a tab or a line ending, a mark
  that changes the direction of text, or an unquoted word with a `#` or a double quote of any style
  in it, such as `#3`, `b#note`, `b"` or `“b”`. A quote after a digit marks inches, and is allowed.
- A field file is also refused if two labels or two features, even withdrawn ones, differ only in a
  Cyrillic or Greek letter that looks Latin, a ligature (`œ` and `oe`), a Roman numeral (`Ⅱ` and
  `II`), a fullwidth or halfwidth form, the style of a dash or a quote, or quotes around the name
  (`「b」` and `b`). `A`, `A'` and `A''` are three names, and `S1` and `S₁` are two.
