# Reviews

## 2027-01-06, of c030900

**No bug was found.**

### What I tried
- 4,000 generated runs of the built command, on one to five files, against a model of my own. They
  had ties, both kinds of withdrawal, odd names, byte order marks, CR LF, bad lines and options in
  any position. Answers, citations, counts, "Withdrawn:" and each refusal's place were all right.
- Files that were empty, cut short, named twice, oddly named or replaced during a run. Good, broken
  and looping links, pipes, and the command's own output as its input.
- Names that resemble keywords, comments, options or paths, and the edges of the rules on quotes,
  slips and look-alikes.
- 140 files of 100 boreholes of 1,000 beds, in four orders and with five patterns of ties, most with
  one wrong tie. The slowest took 2 seconds.
- README.md's examples, with the library's called from another project.

### Gaps for the owner to decide
README.md or NOTES.md allows each of these, but they could hurt a user. Limits that the owner has
already settled are left out.

1. **A short word hides a slip of case in a long name.** This gets "No conflict in 2 observations.":

       S1: shale overlies "Morrison Fm"
       S2: "morrison fm" overlies shale

   With `"morrison Fm"` it's refused. `"Grès de Fontainebleau"` beside `"GRÈS DE FONTAINEBLEAU"`, and
   `"Smith's bed"` beside `"SMITH'S BED"`, pass too. That follows the rule that case counts in a run
   of one or two letters. Should it still count when a longer word in the name differs in case too?
2. **Capitals that drop an accent hide a conflict** in the same way: `Eboulis` and `éboulis`, or
   `ΑΣΒΕΣΤΟΛΙΘΟΣ` and `ασβεστόλιθος`. Greek in capitals is normally written so, and French often is.
   Should these be slips?
3. **An inch mark in a comment closes a quote that was left open.** This too gets "No conflict in 2
   observations.", since the comment becomes part of the name. Should it be refused?

       S1: shale overlies "dike  # width 6"
       S2: dike overlies shale

4. **A file that's cut short within its last name is accepted.** `S1: shale overlies sandstone` and
   `S2: sandstone overlies sha`, with no line ending, get "No conflict in 2 observations.", as any
   misspelling would. Should a missing last line ending bring a warning?
5. **One wrong tie can take minutes in a very large survey.** For 1,000 boreholes of 1,000 beds, each
   tied to the next at every tenth bed, with the first's bed 0 also tied to the last's bed 990,
   `check` took 153 seconds. With that tie withdrawn it took 2. With every borehole tied to one type
   section, a like mistake took 139. That's ten times the size that was asked for. Is it needed?
6. **Two outcrops that each number their observations from `S1` can't be pooled.** The ticket for
   `--also` doesn't say what should happen. The refusal, `the label "S1" is already in use`, gives
   only the later file and line, so the earlier one has to be found by hand. Is refusing right, and
   should it give both places?
