# Prints a survey of `holes` boreholes with `beds` beds each, in which 7-3 is bed 3 of borehole 7.
# Each is tied to another at bed 1, and again every `gap` beds. That's the one before, unless
# `tied_to` is first or any. The last line is `mistake`, if there is one. `order` is forward,
# reversed or shuffled.
BEGIN {
  srand(seed + 1)
  for (hole = 1; hole <= holes; hole++) for (bed = 1; bed <= beds; bed++) {
    name = hole "-" bed
    if (bed > 1) lines[++count] = "S" name ": " name " overlies " hole "-" (bed - 1)
    if (hole > 1 && (bed - 1) % gap == 0) {
      other = tied_to == "first" ? 1 : tied_to == "any" ? 1 + int(rand() * (hole - 1)) : hole - 1
      lines[++count] = "T" name ": " name " correlates " other "-" bed
    }
  }
  if (mistake != "") lines[++count] = "X1: " mistake

  for (at = 1; at <= count; at++) {
    if (order == "shuffled") {
      other = at + int(rand() * (count - at + 1))
      print lines[other]
      lines[other] = lines[at]
    } else {
      print lines[order == "reversed" ? count + 1 - at : at]
    }
  }
}
