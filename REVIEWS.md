# Reviews

## 2027-01-06, of c030900

**No bug was found.**

### What I tried
- 4,000 generated runs of the built command, on one to five files, against a model of my own. They
  had ties, both kinds of withdrawal, odd names, byte order marks, CR LF, bad lines and options in
  any position. Answers, citations, counts, "Withdrawn:" and each refusal's place were all right.
- Files that were empty, cut short, named twice, oddly named or replaced during a run. Good, broken
  and looping links, pipes, and the command's own output as its input.
- Names that resemble keywords, comments, options or paths, and the edges of the rules on quotes,
  slips and look-alikes.
- 140 files of 100 boreholes of 1,000 beds, in four orders and with five patterns of ties, most with
  one wrong tie. The slowest took 2 seconds.
- README.md's examples, with the library's called from another project.

### Gaps for the owner to decide
README.md or NOTES.md allows each of these, but they could hurt a user. Limits that the owner has
already settled are left out.

1. **A short word hides a slip of case in a long name.** This gets "No conflict in 2 observations.":

       S1: shale overlies "Morrison Fm"
       S2: "morrison fm" overlies shale

   With `"morrison Fm"` it's refused. `"Grès de Fontainebleau"` beside `"GRÈS DE FONTAINEBLEAU"`, and
   `"Smith's bed"` beside `"SMITH'S BED"`, pass too. That follows the rule that case counts in a run
   of one or two letters. Should it still count when a longer word in the name differs in case too?
2. **Capitals that drop an accent hide a conflict** in the same way: `Eboulis` and `éboulis`, or
   `ΑΣΒΕΣΤΟΛΙΘΟΣ` and `ασβεστόλιθος`. Greek in capitals is normally written so, and French often is.
   Should these be slips?
3. **An inch mark in a comment closes a quote that was left open.** This too gets "No conflict in 2
   observations.", since the comment becomes part of the name. Should it be refused?

       S1: shale overlies "dike  # width 6"
       S2: dike overlies shale

4. **A file that's cut short within its last name is accepted.** `S1: shale overlies sandstone` and
   `S2: sandstone overlies sha`, with no line ending, get "No conflict in 2 observations.", as any
   misspelling would. Should a missing last line ending bring a warning?
5. **One wrong tie can take minutes in a very large survey.** For 1,000 boreholes of 1,000 beds, each
   tied to the next at every tenth bed, with the first's bed 0 also tied to the last's bed 990,
   `check` took 153 seconds. With that tie withdrawn it took 2. With every borehole tied to one type
   section, a like mistake took 139. That's ten times the size that was asked for. Is it needed?
6. **Two outcrops that each number their observations from `S1` can't be pooled.** The ticket for
   `--also` doesn't say what should happen. The refusal, `the label "S1" is already in use`, gives
   only the later file and line, so the earlier one has to be found by hand. Is refusing right, and
   should it give both places?

## 2027-01-06, of 41954a9

**One bug was found, in the library's speed.** I found no wrong answer. The code is the same as in the
review above, so I looked where that one didn't.

### What I tried
- 305,000 generated steps on the library, from another project, against a model of my own: adding,
  withdrawing, refused calls, copied notebooks, and asking an `AgeOrder` after its notebook had
  changed. Names were empty, blank, look-alike or slips of one another. Every answer was right.
- Many questions of one large `AgeOrder`, with the two features given each way round.
- 124 files of about 100,000 observations, in four orders: many short boreholes, two very long ones,
  and, with no ties, interfingering beds, a dike swarm, every pair in contact and 300 separate
  conflicts. All took under a second, apart from most of those with 1,000 or more boreholes (gap 1).
- About 35,000 pairs of spellings, from Unicode's spaces, format characters, accented and cased
  letters, ligatures and wide forms. Those that pass and could matter are in gaps 2 and 3.
- Options before the command's name, labels with commas or a leading dash, missing and empty values,
  arguments that aren't UTF-8, and closed standard input and output.

### Bugs
1. **Questions take minutes, and not a fraction of a second, if the younger feature is named first.**
   The input is 100 boreholes of 1,000 beds, each tied to the next at every tenth bed, with no
   mistake. That's the size that the owner asked for.

       awk 'BEGIN { for (h = 0; h < 100; h++) for (b = 0; b < 1000; b++) {
         if (b > 0) print "S" ++n ": " h "-" b " overlies " h "-" b - 1
         if (h > 0 && b % 10 == 0) print "T" ++n ": " h "-" b " correlates " h - 1 "-" b
       } }' > big

   This caller, built with `stet build`, compares each bed with the one that's five below it:

       import io
       import geo/strata { AgeOrder }

       fn main() {
         order = AgeOrder(strata.parse(io.read_text("big")))
         var count = 0
         for h in 0..100 {
           for b in 0..995 {
             if order.compare("{h}-{b + 5}", "{h}-{b}") is :younger(cited) { count += cited.size }
           }
         }
         Console.print("{count}")
       }

   - **The right answer** is 497500, within seconds. With the two names swapped, and `:older` for
     `:younger`, it asks for the same proofs and takes **0.2 seconds** in all. README.md gives no
     reason to prefer either order.
   - **The program** printed 497500 after **434 seconds**, which is about 4 ms a question. The command
     asks one question in a run, so only callers of the library would notice.

### Gaps for the owner to decide
These are in addition to the six above.

1. **One mistake can take minutes in a much smaller file than gap 5 above suggests, even if the
   conflict is within one borehole.** This is 20,000 boreholes of five beds, as a regional list of
   formation tops might be. It has 180,000 observations, with one wrong contact in the last borehole:

       awk 'BEGIN { for (h = 1; h <= 20000; h++) for (b = 1; b <= 5; b++) {
         if (b > 1) print "S" h "-" b ": " h "-" b " overlies " h "-" b - 1
         if (h > 1) print "T" h "-" b ": " h "-" b " correlates " h - 1 "-" b
       }; print "X1: 20000-1 overlies 20000-5" }' > tops

   `check` found the right conflict of five in 180 seconds, and in 0.2 with the lines in reverse
   order. Half as many boreholes took 26 seconds, or 0.1 with the mistake in the first borehole.
   README.md warns of a search from each borehole, but only shows minutes for a wrong tie among a
   million beds. Are surveys of many short boreholes needed?
2. **A slip hides a conflict if the name also has a ligature, a Roman numeral or a stray quote after a
   digit.** `Lœss` beside `loess`, `Tuff` beside `tuﬀ` (as pasted from a PDF), `"Unit Ⅱ"` beside
   `"unit II"`, and `b3".` beside `b3` each count as two features. The owner has let off slips that
   are combined with a look-alike letter, or another style of dash or quote. Does that cover these?
3. **Some everyday look-alikes aren't in the table, and hide a conflict.** `石灰岩` and `⽯灰岩` (with
   the radical U+2F6F, as pasted from a PDF) are two features. So are Vietnamese `Đá` and `Ðá` (U+0110
   and U+00D0), Romanian `șist` and `şist`, and `"couche n°3"` and `"couche nº3"`. Should they be refused?
4. **An observation's printed form looks like a field file's line, but may not read back.** Names are
   printed without quotes, so a caller that saves a notebook with `"{seen}"` gets a file that's refused
   if it has `basalt dike`. Worse, `Observation("S1", "a", :cuts, "bed # 3")` reads back as cutting
   `bed`, with no warning. Nothing promises this, but the library has no call that writes a field
   file. Should it have one, or should README.md warn of it?
