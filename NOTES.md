# Notes

## Open questions about the spec
None.

## Rules that must always hold
An observation is a *tie*, which says that two features are the same age, or else a *contact*.

1. When I'm told that one feature is older than another, the observations cited are mine, I haven't
   withdrawn them, and they prove it.
2. I'm told "undetermined" exactly when my observations neither put the two features in order nor
   tie them together, so that either one could be the older.
3. If my observations can't all be true, I'm told so, and I'm given no ages.
4. However many mistakes I've made, the set that I'm asked to recheck really contradicts itself, and
   no smaller set does.
5. Every observation counts until I withdraw it. Withdrawing one removes only that one, and any
   conflict that remains is then reported.
6. A label means one observation, even across the files of one run.
7. In a field file, or across the files of one run, an invisible character, or a double quote or a
   comment that's stuck to a word, never turns one of my features or labels into two.
8. In a field file, or across the files of one run, a slip of case in a run of three or more letters,
   or a full stop, comma or semicolon at the end of a name, never turns one of my features into two
   without my being told.
9. The search for those slips changes nothing for a file that has no such pair of names. Two
   spellings are never merged, and neither is corrected.
10. When there's no conflict, I'm told that two different features are the same age exactly when my
    standing ties join them, and the ties cited prove it.
11. An order is cited with a tie only if contacts alone don't prove it. Whichever feature I name
    first, the chain is as short as that allows.
12. I get an answer only if every file that I named was read.
13. A run without `--also` gives the answers and refusals that it did before there was one, as fast,
    except that a repeated label's refusal also gives its first line.
14. When a label is refused as repeated, both places given have an observation with that label.

## Other rules that a user would notice
- A file and a question always give the same answer. Which of several equally small conflicts or
  equally short proofs is shown depends on the order of the observations.
- A conflict anywhere blocks every question, even about features that it doesn't touch. Answering
  from the rest would set the conflicting observations aside, which only the user may do.
- A proof of an order is listed from the older feature to the younger, with each tie in its place.
  It's a shortest chain of contacts if there's one, and otherwise has the fewest observations.
- "The same age" cites a shortest chain of ties, from the first feature asked about to the second.
- A conflict is listed in order around its loop, from older to younger. If it has ties, it starts
  with the one that comes first in the file, or was added to the notebook first.
- A tie is cited as it was written, whichever way a chain crosses it.
- Ties alone never conflict, even in a ring, repeated, or from a feature to itself.
- A contact of a feature with itself, as in `A: dike cuts dike`, is accepted, and is a conflict of
  one.
- A feature compared with itself is neither older nor younger, even if it's tied to itself. That
  isn't "undetermined" or "the same age".
- A feature whose observations are all withdrawn is still known, and is undetermined.
- A withdrawn label stays in use. Withdrawing it again does nothing, and an unknown one is an error.
- A repeated label is refused at its second observation, and the message gives the line of its
  first, even if that's withdrawn. With `--also` it gives that line's file, even if it's the same
  file. `Notebook.add` has no lines to give, and only names the label.
- With `--also`, a label that two files use is refused at the later one, even if the observations
  are the same or it's withdrawn. So a file that's named twice is refused, if it has an observation.
- Look-alikes and slips are refused across files as they are within one. With `--also`, the message
  gives the file of each spelling, as in `on line 2 of north.field`.
- Every file is read before any line is, so the first file that can't be read is reported ahead of a
  bad line in any file.
- In a field file and on the command line, names and labels that differ only in spacing, in how an
  accent was typed or in invisible characters are the same. Invisible ones, such as a zero-width
  space, a joiner or a byte order mark, are dropped. The library's own calls compare names exactly.
- A field file is refused if it has a control character other than a tab or a line ending, a mark
  that changes the direction of text, or an unquoted word with a `#` or a double quote of any style
  in it, such as `#3`, `b#note`, `b"` or `“b”`. A quote after a digit marks inches, and is allowed.
- A control character is refused even in a comment, where a lone CR could hide the next observation.
- A comment is never refused for its words, since people comment out observations on purpose.
  So it can swallow something unnoticed. If files are joined, and the first ends in a comment with no
  line ending, the second's first observation becomes part of that comment, which can't happen with
  `--also`. `bed # 3` is read as `bed`. And in `"dike  # width 6"`, the inch mark closes a quote
  that was left open, so the comment becomes part of the name.
- A field file is also refused if two labels or two features, even withdrawn ones, differ only in a
  Cyrillic or Greek letter that looks Latin, a ligature (`œ` and `oe`), a Roman numeral (`Ⅱ` and
  `II`), a fullwidth or halfwidth form, the style of a dash or a quote, or quotes around the name
  (`「b」` and `b`). `A`, `A'` and `A''` are three names, and `S1` and `S₁` are two.
- `A` beside `A″` is refused, since a double prime looks like a stray quote. `A''` is allowed beside
  `A`, and so it isn't seen as a look-alike of `A″`.
- `S0` and `SO`, or a Greek `Γ` and a Cyrillic `Г`, are two features, as with any misspelling, and
  can hide a conflict.
- For slips of case, a run of letters ends at anything that Unicode doesn't call a letter or an
  accent. Letters with no case count, so `砂岩A` beside `砂岩a` is refused.
- `LÖSS` is a slip for `Löß` or for `Löss`, and `KIR` for the Turkish `kır` or for `kir`. But `Löß`
  and `Löss` are two features, as are `kır` and `kir`. So are `Ile` and `île`, or Greek capitals that
  drop their accent and the word that has it.
- At the end of a name, East Asian, Arabic, Armenian, Devanagari and Ethiopic full stops, commas and
  semicolons count as slips too, and so does a space before one, as in `"craie ;"` beside `craie`.
- A slip isn't caught if it's combined with a look-alike letter, or another style of dash or quote.
  So `Bed–3` and `bed-3`, or `'Shale'` and `shale`, are two features.
