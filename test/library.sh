#!/bin/sh
# Adds the library to another project, and calls it from there as README.md says to.
set -e
. "$(dirname "$0")/helpers.sh"

enter_new_caller survey

cat > src/main.stet <<'END'
import geo/strata { AgeOrder, Notebook, Observation }

fn main() {
  var book = strata.parse("S1: shale overlies sandstone\nC1: dike cuts shale")
  book.add(Observation("I1", "sandstone", :encloses, "dike"))
  say_order(book)
  book.withdraw("I1")
  say_order(book)

  // A slip is refused in a field file, but the library's own calls compare names exactly.
  book.add(Observation("I2", "Sandstone", :encloses, "dike"))
  say_order(book)
  _ = strata.parse("S1: Shale overlies chalk\nS2: chalk overlies shale") catch bad {
    if bad.problem is :slip(name, earlier, line) {
      Console.print("{name} on line {bad.number}, {earlier} on line {line}")
    }
  }

  // A repeated label has two lines in a field file, and none in a call.
  _ = strata.parse("\nS1: a cuts b\nwithdraw S1\nS1: b cuts a") catch bad { Console.print("{bad}") }
  book.add(Observation("S1", "a", :cuts, "b")) catch reason { Console.print("{reason}") }

  // Ties come from a field file or from a call, and can be told from contacts.
  var sections = strata.parse("T1: ash correlates tuff\nS1: coal overlies ash")
  sections.add(Observation("T2", "bentonite", :correlates, "tuff"))
  order = AgeOrder(sections)
  if order.compare("ash", "bentonite") is :same_age(ties) { Console.print("tied by {ties.size}") }
  if order.compare("tuff", "coal") is :older(cited) {
    for seen in cited { Console.print("{seen.label} is a tie: {seen.is_tie()}") }
  }
}

fn say_order(book: Notebook) {
  order = AgeOrder(book) catch conflict {
    Console.print("recheck {conflict.observations.size}")
    return
  }

  if order.compare("sandstone", "dike") is :older(cited) {
    for seen in cited { Console.print("{seen}") }
  }
}
END

stet build src/main.stet --dev -o survey
./survey > out
diff - out <<'END'
recheck 3
S1: shale overlies sandstone
C1: dike cuts shale
S1: shale overlies sandstone
C1: dike cuts shale
shale on line 2, Shale on line 1
line 4: the label "S1" is already in use on line 2
the label "S1" is already in use
tied by 2
T1 is a tie: true
S1 is a tie: false
END
