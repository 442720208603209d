#!/bin/sh
# Runs the built program, $PROGRAM, on large files and on real streams. It starts in an empty folder.
set -e
. "$(dirname "$0")/helpers.sh"

# Takes an exit code, the first line of output, the number of lines, and then the arguments.
expect() {
  wanted="$1|$2|$3"
  shift 3
  code=0
  "$PROGRAM" "$@" > out 2>&1 || code=$?
  got="$code|$(head -n 1 out)|$(wc -l < out | tr -d ' ')"
  [ "$got" = "$wanted" ] || { echo "$*: expected $wanted, but got $got"; exit 1; }
}

# A column of 200,000 contacts, written out of order. A recursive search would run out of stack on
# it, and a full search from every feature would take hours.
awk 'BEGIN {
  for (i = 0; i < 200000; i++) { n = i * 7919 % 200000; print "S" n ": bed" n + 1 " overlies bed" n }
}' > column
expect 0 'No conflict in 200,000 observations.' 1 check column
expect 0 'bed200000 is younger than bed0.' 200001 compare column bed200000 bed0

# Two mistakes, of which the second makes the smaller conflict.
cat column - > mistaken <<'END'
X1: bed0 cuts bed200000
X2: bed500 encloses bed503
END
expect 1 "Conflict: these 4 observations can't all be true." 5 check mistaken
expect 1 'Withdrawn: X2' 200003 check mistaken -w X2
expect 0 'Withdrawn: X2, S9' 199993 compare mistaken bed10 bed0 -w X2 -w S9

# The same, in 1,001 files.
split -l 200 -a 3 mistaken part
others=$(for name in part*; do [ "$name" = partaaa ] || echo "--also=$name"; done)
expect 1 "Conflict: these 4 observations can't all be true." 5 check partaaa $others
expect 0 'Withdrawn: X2, S9' 199993 compare partaaa bed10 bed0 -w X2 -w S9 $others
expect 2 'strata: ./column: line 1: the label "S0" is already in use on line 1 of partaaa' 1 \
  check partaaa $others --also ./column

# Two sections with no ties, logged from the top down, in which each bed lies on both of those below.
# One mistake puts the basement on the soil. This takes under a second, unless every bed starts a
# search of its own.
awk 'BEGIN {
  for (i = 30000; i > 0; i--) {
    print "S" ++n ": north" i " overlies north" i - 1 "\nS" ++n ": north" i " overlies south" i - 1
    print "S" ++n ": south" i " overlies north" i - 1 "\nS" ++n ": south" i " overlies south" i - 1
  }
  print "T1: soil overlies north30000\nT2: soil overlies south30000"
  print "B1: north0 overlies basement\nB2: south0 overlies basement\nX1: basement overlies soil"
}' > interfingering
within 15 expect 1 "Conflict: these 30003 observations can't all be true." 30004 check interfingering

# A hundred boreholes of 1,000 beds, each tied to the next at every tenth bed. One wrong tie runs from
# the bottom of the first to the top of the last, and another is out by ten beds.
survey holes=100 beds=1000 gap=10 > right
within 3 expect 0 'No conflict in 109,800 observations.' 1 check right
within 3 expect 0 '1-1 is older than 100-1000.' 1099 compare right 1-1 100-1000
within 3 expect 0 '100-501 is the same age as 1-501.' 100 compare right 100-501 1-501
echo 'X1: 1-1 correlates 100-991' | cat right - > far
within 3 expect 1 "Conflict: these 1090 observations can't all be true." 1091 check far
echo 'X1: 51-501 correlates 52-511' | cat right - > near
within 3 expect 1 "Conflict: these 12 observations can't all be true." 13 check near

# One ash in 200,000 places. Where there's no conflict, no search may wander along its ties.
sed 's/overlies/correlates/' column > ash
awk 'BEGIN { for (i = 0; i <= 200000; i++) print "C" i ": soil overlies bed" i }' >> ash
expect 0 'No conflict in 400,001 observations.' 1 check ash
expect 0 'bed0 is the same age as bed200000.' 200001 compare ash bed0 bed200000

# Names that aren't ASCII are searched for look-alikes, which mustn't compare every pair. The last
# line has a Latin c.
sed 's/bed/слой/g' column > russian
expect 0 'No conflict in 200,000 observations.' 1 check russian
echo 'X1: cлой0 cuts слой9' >> russian
expect 2 'strata: line 200001: "cлой0" looks like "слой0" on line 1, but has other characters' 1 \
  check russian

# Nor must the search for slips, in which every one of these names has to be stored.
sed 's/bed/Bed/g' column > capitals
expect 0 'No conflict in 200,000 observations.' 1 check capitals
echo 'X1: bed0, cuts Bed9' >> capitals
slip='strata: line 200001: "bed0," differs from "Bed0" on line 1 only in case or final punctuation'
expect 2 "$slip: spell them the same, or rename one if they're two features" 1 check capitals

printf 'S1: gr\350s overlies shale\n' > latin1
expect 2 "strata: \"latin1\": it isn't UTF-8 text" 1 check latin1
expect 2 "strata: \"latin1\": it isn't UTF-8 text" 1 check column --also latin1
mkdir folder
expect 2 "strata: \"folder\": it's a folder" 1 check column --also folder

if [ -w /dev/full ]; then
  code=0
  "$PROGRAM" check column > /dev/full 2> err || code=$?
  [ "$code" = 3 ] || { echo "lost output: expected exit code 3, but got $code"; exit 1; }
fi
