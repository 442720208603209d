# Stratigraphic order reasoner

This program works out which rocks are older from what a geologist saw in the field, without any
dates. You give it labeled observations, such as that one layer lies on another, and it says which
of two features is the older and cites the observations that prove it. If they can't all be true, it
gives a smallest set to recheck. It's a library in the language Stet, with a small command, `strata`.

## A first run

Write your observations in a *field file*, one on each line, with a label in front. This one is
examples/quarry.field:

    # Quarry, east face
    S1: shale overlies sandstone
    I1: sandstone encloses pebble
    C1: "basalt dike" cuts shale
    C2: vein cuts sandstone

A layer is younger than the one that it overlies, a rock is younger than a fragment that it encloses,
and a dike or a vein is younger than what it cuts. In this folder, build the command with
`stet build -o tmp/strata`. Then `compare` says which of two features is the older, and why:

    $ tmp/strata compare examples/quarry.field pebble "basalt dike"
    pebble is older than basalt dike.
      I1: sandstone encloses pebble (inclusion: pebble is older)
      S1: shale overlies sandstone (superposition: sandstone is older)
      C1: basalt dike cuts shale (crosscutting: shale is older)

It never guesses. The vein and the shale are both younger than the sandstone, but either could have
come first:

    $ tmp/strata compare examples/quarry.field vein shale
    Undetermined: the observations don't put vein and shale in order.

`check` only asks whether the observations can all be true:

    $ tmp/strata check examples/quarry.field
    No conflict in 4 observations.

## Conflicts

The observations in examples/roadcut.field can't all be true:

    # Road cut, north side
    I1: conglomerate encloses granite
    S1: shale overlies conglomerate
    C1: "basalt dike" cuts shale
    C2: vein cuts conglomerate
    C3: granite cuts "basalt dike"  # poorly exposed

The command lists a smallest set of them that contradicts itself, so that you know what to recheck:

    $ tmp/strata check examples/roadcut.field
    Conflict: these 4 observations can't all be true.
      I1: conglomerate encloses granite (inclusion: granite is older)
      S1: shale overlies conglomerate (superposition: conglomerate is older)
      C1: basalt dike cuts shale (crosscutting: shale is older)
      C3: granite cuts basalt dike (crosscutting: basalt dike is older)

While there's a conflict anywhere in the file, `compare` reports it and gives no ages, even for
features that it doesn't touch. Only you can set an observation aside, by withdrawing it:

    $ tmp/strata compare examples/roadcut.field granite shale --withdraw C3
    Withdrawn: C3
    granite is older than shale.
      I1: conglomerate encloses granite (inclusion: granite is older)
      S1: shale overlies conglomerate (superposition: conglomerate is older)

`--withdraw` can be repeated, and lasts for one run, since the command never changes the file. To
keep a withdrawal, add the line `withdraw C3` to the file.

The command exits with 0 for an answer (including "undetermined"), 1 for a conflict, 2 for bad input
and 3 if output was lost.

## The field file

A field file is UTF-8 text, with one entry on a line.

| Line | Meaning |
|-|-|
| `S1: shale overlies sandstone` | Superposition: the shale is younger. |
| `C1: "basalt dike" cuts shale` | Crosscutting: the dike is younger. |
| `I1: conglomerate encloses pebble` | Inclusion: the pebble is older. |
| `T1: ash correlates tuff` | Correlation: the two are the same age. |
| `withdraw S1` | S1 no longer counts. This can go anywhere in the file. |
| `# a note` | A comment, which can also end a line. It needs the space after the `#`. |

Each observation needs its own label. A repeated one is refused at its second observation, with the
line of its first, even if that's withdrawn. Put straight quotes around a name that has spaces or a
`#`. Around a label, they take in its colon, as in `"S#1:"`. Any line that can't be read is an error,
with its number.

Beware that text can be lost without your being told:

- A file that's cut short within its last name is accepted. If `shale` is cut to `sha`, that's taken
  for another feature, as any misspelling would be, and can hide a conflict.
- If you join files yourself, and not with `--also`, see that each one ends with a line ending, or a
  closing comment will swallow the next file's first line.

### One feature, one spelling

One feature under two spellings could hide a conflict. So invisible characters are ignored, and a
file is refused if a name has a stray quote (`b"`), or only looks like another, as with a Latin and
a Cyrillic `a`. NOTES.md has the exact rules. A plain misspelling is still a separate feature.

A file is also refused if two features, even in withdrawn observations, differ only by a *slip* of
one or both of these kinds. The message gives both spellings and their lines.

- They differ in case, in any script, in a run of three or more letters, as do `Shale` and `shale`,
  or `"Bed 3"` and `"bed 3"`. An accented letter is one letter. In a shorter run case tells beds
  apart, so `2a` and `2A`, or `Tr` and `TR`, are two features. That holds within a longer name too,
  so beware: `"Morrison Fm"` and `"morrison fm"` are two features, since `Fm` is a short run.
- They differ in full stops, commas or semicolons at the end, as do `chalk.` and `chalk`. Elsewhere
  those count, so `1.2` and `12` are two features.

This refuses a few right files, such as one with both `TRc` and `Trc`. The cure is to rename one
bed. A slip may go unnoticed if the two names also differ by a look-alike, so `Bed–3` and `bed-3`,
or `'Shale'` and `shale`, are two features. A name that's always spelled one way is kept as written,
and has to be asked for with its capitals and its full stop. Labels aren't searched for slips, so
`S1` and `s1` are two.

## Ties

A *tie* is your judgment that two features are the same age, such as an ash in a quarry and an ash
in a cliff. The other observations are *contacts*. Order carries across a tie in both directions,
and it's cited, counted and withdrawn as a contact is. This is examples/sections.field:

    # North quarry
    N1: "north ash" overlies sandstone
    N2: shale overlies "north ash"

    # South cliff
    S1: "south ash" overlies limestone
    S2: coal overlies "south ash"

    T1: "north ash" correlates "south ash"

The tie puts beds of the two outcrops in order:

    $ tmp/strata compare examples/sections.field shale limestone
    shale is younger than limestone.
      S1: south ash overlies limestone (superposition: limestone is older)
      T1: north ash correlates south ash (correlation: same age)
      N2: shale overlies north ash (superposition: north ash is older)

    $ tmp/strata compare examples/sections.field "south ash" "north ash"
    south ash is the same age as north ash.
      T1: north ash correlates south ash (correlation: same age)

Only ties make two features the same age, so the shale and the coal, which lie on that ash, are
undetermined. An order is cited with a tie only if contacts alone don't prove it. Ties alone never
conflict, but a wrong one can make a feature older than itself, and is then among those to recheck.

## Several files

`--also FILE` pools another file's observations with the first's, for `check` or `compare`. It can
be repeated, and can go wherever `--withdraw` can. Here the quarry, the cliff and the tie above are
each in a file of their own:

    $ tmp/strata compare examples/north.field shale limestone --also examples/south.field --also examples/ties.field
    shale is younger than limestone.
      S1: south ash overlies limestone (superposition: limestone is older)
      T1: north ash correlates south ash (correlation: same age)
      N2: shale overlies north ash (superposition: north ash is older)

- A name is the same feature in every file, and a `withdraw` line can name an observation in any of
  them. So two files can't share a label, and look-alikes and slips are refused across files too.
- The first file comes first, and then the others in the order given. That settles which tie a
  conflict starts with, and the order of "Withdrawn:", which ends with the command line's labels.
- A refusal of a line gives its file and its number there, as in
  `strata: south.field: line 2: a quote isn't closed`. If any file can't be read, it's named, and
  there's no answer.
- A repeated label is refused with both of its places, as in
  `strata: south.field: line 3: the label "S1" is already in use on line 2 of north.field`.

## The library

Add it to your project with `stet add DIR geo/strata`, where DIR is this folder, and use it like this:

```stet
import geo/strata { AgeOrder, Notebook, Observation }

fn main() {
  var book = Notebook()  // Or strata.parse(text).
  book.add(Observation("S1", "shale", :overlies, "sandstone"))
  book.add(Observation("C1", "dike", :cuts, "shale"))
  book.add(Observation("I1", "sandstone", :encloses, "dike"))
  book.withdraw("I1")  // Without this, there's a conflict.

  order = AgeOrder(book) catch conflict {
    for seen in conflict.observations { Console.print("recheck {seen}") }
    return
  }

  match order.compare("sandstone", "dike") {
    :older(cited) | :younger(cited) => for seen in cited { Console.print("{seen}") }
    :same_age(ties) => Console.print("the same age, by {ties.size} ties")
    :undetermined | :same_feature => Console.print("no order")
  }
}
```

An `AgeOrder` is a snapshot, so build another after changing the notebook. Add a tie with the
relation `:correlates`. `seen.is_tie()` tells a cited tie from a contact. Only a contact has an
`older()` and a `younger()` feature, and asking a tie for one panics. Unlike a field file and the
command line, these calls compare names and labels exactly.

An observation's printed form, `"{seen}"`, is for people, and may not read back from a field file.
It has no quotes, so `basalt dike` would be refused, and `bed # 3` would be read as `bed`.

## Speed

A million observations take 1 to 5 seconds and 550 to 660 MB, with no mistake or with one, wherever
it is and whatever the order of the lines. One wrong contact among 20,000 tied boreholes of five
beds takes 0.4 seconds, and one wrong tie among 1,000 boreholes of 1,000 beds takes 2 to 5.

Once an `AgeOrder` is built, a question about nearby beds takes microseconds, whichever is named
first and whatever the answer. 99,500 of them, on 100 boreholes of 1,000 beds, take 0.2 seconds.

Three things can be slow:

- **A file with two or more mistakes** can take quadratic time, if withdrawing any one observation
  would leave a conflict. It's worst among many tied boreholes, since it may cost a search from
  each. With two mistakes, each of the two surveys above took about three minutes, and 100 boreholes
  of 1,000 beds took a second. Without ties, 10 mistakes among 120,000 observations have taken 9
  seconds, and 300 separate conflicts of 3,000 observations each took 11.
- **Questions about features that are far apart** may each search the whole survey. One from the
  bottom of one of those 100 boreholes to the top of another takes about 14 milliseconds.
- **The search for slips** is quadratic among names that differ only in `ı` and `i`, or `ß` and
  `ss`, and 2,000 such forms of one name took 4 seconds.

## What's proved

Stet's compiler proves these statements for every input, on any call that returns. `stet prove`
checks them. An observation *stands* until it's withdrawn.

**The reasoning** (src/age_order.stet and src/notebook.stet)

- There's an age order exactly when the standing observations can all be true. Otherwise there's a
  conflict, which is made of standing observations and can't be true, and every smaller set can be.
- A conflict is listed around its loop, and starts with its earliest tie if it has one.
- "Older" and "younger" cite a chain of standing observations that proves the order. If contacts
  alone prove it, that's a shortest chain of contacts. Otherwise it's a shortest chain of any kind.
- Two different features are "the same age" exactly when standing ties join them. It cites a
  shortest chain of those ties, from the first to the second.
- Two features are "undetermined" exactly when the standing observations allow both orders: some
  ages that fit them all make the first older, and others make the second older.
- A question is refused exactly when it's about a feature that no observation names, not even a
  withdrawn one.
- An observation is refused exactly when its label is in use. Once added, it's never erased or
  changed, and stands until `withdraw` is called with its label.

**Reading a field file** (src/field_file.stet, against the format in src/field_format.stet)

These are proved of the code that reads a file's lines into a notebook. That the library's
`strata.parse` gives that code every line, and returns its result unchanged, is only tested.
Names that are passed to `Notebook.add` aren't tidied, or checked for look-alikes or slips.

- The notebook has exactly the observations that the lines state, and has withdrawn exactly the
  labels that they withdraw. Only blank lines and comments are passed over.
- A line is first tidied of extra spaces and invisible characters, and its accents are composed.
  That leaves single-spaced, printable ASCII as it is, and gives the same result with or without a
  zero-width space or a byte order mark. The tidied line's words, quoted or not, arrive unchanged.
- In a file that's accepted, no two observations share a label, and no two labels or features look
  alike by the table in src/look_alikes.stet. No two features differ by a slip, as src/slips.stet
  defines one.
- A file is only refused at a line that breaks the format, repeats a label, withdraws a label that
  no line has, has a look-alike of another name in the file, or has a feature that differs from
  another by a slip.
- When a label is refused as repeated, both lines that are given have an observation with that
  label, and they're the first two that do.

**The command** (src/pool.stet, src/inquiry.stet and src/main.stet)

Here an observation stands if one of the files states it, and no file or `--withdraw` withdraws it.

- A conflict is made of standing observations and can't be true, and every smaller set can be. "No
  conflict" and answers are only given if the standing observations can all be true.
- "Older" and "younger" cite a chain of standing observations between the features that were asked
  about, with a tie only if contacts alone don't prove the order. "The same age" cites a chain of
  standing ties between them, and "undetermined" means that either could be the older.
- There's no result unless every line can be read, no two features in any of the files differ by a
  slip, and each `--withdraw` label is in one of the files. There's no answer about a feature that no
  file names.
- Pooling files loses no line and adds none, and each line is traced back to its own file and its
  number there. Putting that place into a refusal is only tested.
- If it exits with 0 or 1, other than to show its help, it has read every file that was named. It
  has printed its report of the result for them all, and nothing else, and 1 means a conflict.
- It never changes a file.

## What's only tested

The rest is checked by tests, which `stet test --scripts` runs.

- The proofs take it as given that each contact points the right way, and that only `correlates` is
  a tie. Tests check that, and compare answers and conflicts with a model that tries every timeline
  of up to five features, including those in which some formed together.
- A notebook keeps observations and withdrawals in the order of the files and their lines. So a
  conflict's earliest tie is the one that comes first there, and "Withdrawn:" is in order.
- The proofs take as given the lists of characters that count as blank, invisible, quotes or
  look-alikes. The look-alikes are common ones and not all of Unicode's, and don't include `0` and
  `O`, or `1` and `l`.
- The proofs show that no slip is missed or made up, but take its definition as given. That's tried
  on every letter that has a case in Unicode.
- The command passes on the library's shortest chain and its order for a conflict, and refuses
  repeated labels and look-alikes across files.
- The command line is turned into options, and a result into words (src/report.stet). That includes
  printing "older" and "younger" the right way round, the count in "No conflict", and the files and
  line numbers that a refusal prints.
- Tests check which complaint a badly formed line gets, and which of several faults is refused.
- The command exits with 2 only for bad input, and with 3 only if output was lost.
- Scripts time one mistake in large surveys, and batches of questions about nearby beds.
- Calls aren't proved to finish, or never to panic. Indexes and sums are checked at run time where
  they aren't proved.
