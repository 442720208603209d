# Notes

## Open questions about the spec
None.

## Rules that must always hold
An observation is a *tie*, which says that two features are the same age, or else a *contact*.

1. When I'm told that one feature is older than another, the observations cited are mine, I haven't
   withdrawn them, and they prove it. They include a tie only if contacts alone don't prove it, and
   whichever feature I name first, they're as few as that allows.
2. When there's no conflict, I'm told that two different features are the same age exactly when my
   standing ties join them, and the ties cited prove it.
3. I'm told "undetermined" exactly when my observations neither put the two features in order nor
   tie them together, so that either one could be the older.
4. If my observations can't all be true, I'm told so, and I'm given no ages. However many mistakes
   I've made, the set that I'm asked to recheck really contradicts itself, and no smaller set does.
5. Every observation counts until I withdraw it. Withdrawing one removes only that one, and any
   conflict that remains is then reported.
6. A label means one observation, even across the files of one run. When one is refused as repeated,
   both places given have an observation with that label.
7. In a field file, or across the files of one run, these never split one of my names in two without
   my being told:
   - in a feature or a label, an invisible character, or a double quote or a comment that's stuck to
     a word;
   - in a feature, a slip of case in a run of three or more letters, or a full stop, comma or
     semicolon at the end.
8. Two spellings that differ by a slip are never merged, and neither is corrected.
9. I get an answer only if every file that I named was read.

## Other rules that a user would notice
These are in neither SPEC.md nor README.md.

### Answers
- A file and a question always give the same answer. Which of several equally small conflicts or
  equally short proofs is shown depends on the order of the observations.
- A proof of an order, and a conflict, are listed from older to younger. Each tie is in its place,
  and is cited as it was written, whichever way it's crossed.
- A contact of a feature with itself, as in `A: dike cuts dike`, is accepted, and is a conflict of
  one.
- A feature compared with itself is neither older nor younger, even if it's tied to itself. That
  isn't "undetermined" or "the same age".
- Withdrawing a label again does nothing. Withdrawing an unknown one is an error, in the library too.

### Refusals
- Of several faults, only one is reported. A file that can't be read comes first, and then the
  earliest line that's badly formed or repeats a label. After those come labels that look alike,
  features that look alike, slips, and last a withdrawal of an unknown label.
- With `--also`, a refusal that mentions a second line gives that line's file, even if it's the same
  file. `Notebook.add` has no lines to give, and only names a repeated label.
- A repeated label is refused even if its two observations are the same. So a file that's named
  twice is refused, if it has an observation.
- A field file is refused if it has a control character other than a tab or a line ending, a mark
  that changes the direction of text, or an unquoted word with a `#` or a double quote of any style
  in it, such as `#3`, `b#note`, `b"` or `“b”`. A quote after a digit marks inches, and is allowed.
- A control character is refused even in a comment, where a lone CR could hide the next observation.
- A comment is never refused for its words, since people comment out observations on purpose. So it
  can swallow something unnoticed, and `bed # 3` is read as `bed`. And in `"dike  # width 6"`, the
  inch mark closes a quote that was left open, so the comment becomes part of the name.

### Spellings
- On the command line, as in a field file, names and labels that differ only in spacing, in how an
  accent was typed or in invisible characters are the same.
- Two labels or two features, even withdrawn ones, look alike if they differ only in a Cyrillic or
  Greek letter that looks Latin, a ligature (`œ` and `oe`), a Roman numeral (`Ⅱ` and `II`), a
  fullwidth or halfwidth form, the style of a dash or a quote, or quotes around the name (`「b」` and
  `b`). `A`, `A'` and `A''` are three names. `S1` and `S₁` are two, as are a Greek `Γ` and a Cyrillic
  `Г`.
- `A` beside `A″` is refused, since a double prime looks like a stray quote. `A''` is allowed beside
  `A`, and so it isn't seen as a look-alike of `A″`.
- For slips of case, a run of letters ends at anything that Unicode doesn't call a letter or an
  accent. Letters with no case count, so `砂岩A` beside `砂岩a` is refused.
- `LÖSS` is a slip for `Löß` or for `Löss`, and `KIR` for the Turkish `kır` or for `kir`. But `Löß`
  and `Löss` are two features, as are `kır` and `kir`. So are `Ile` and `île`, or Greek capitals that
  drop their accent and the word that has it.
- At the end of a name, East Asian, Arabic, Armenian, Devanagari and Ethiopic full stops, commas and
  semicolons count as slips too, and so does a space before one, as in `"craie ;"` beside `craie`.
