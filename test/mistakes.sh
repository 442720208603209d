#!/bin/sh
# One mistake in a large survey has to be found within ten seconds.
set -e
. "$(dirname "$0")/helpers.sh"

# Takes the settings for survey.awk, and expects a conflict that has the mistake in it.
check() {
  settings="$*"
  survey "$@" > survey
  code=0
  within 10 "$PROGRAM" check survey > out || code=$?
  [ "$code" = 1 ] && grep -q '^  X1:' out || fail "no conflict with X1 in time (exit code $code)"
}

fail() { echo "$settings: $1"; exit 1; }

labels() { sed -n 's/^  \([^:]*\):.*/\1/p' out | LC_ALL=C sort | tr '\n' ' '; }

for order in forward reversed shuffled; do
  # A wrong contact among many short boreholes.
  for hole in 20000 10000 1; do
    check holes=20000 beds=5 gap=1 order=$order "mistake=$hole-1 overlies $hole-5"
    [ "$(labels)" = "S$hole-2 S$hole-3 S$hole-4 S$hole-5 X1 " ] || fail "listed $(labels)"
  done

  # A wrong tie among many long ones.
  check holes=1000 beds=1000 gap=10 order=$order "mistake=1-1 correlates 1000-991"
  [ "$(labels | wc -w)" -eq 1990 ] || fail "listed $(labels | wc -w) observations"
done

# Any one mistake is as quick to find, in 150,000 beds of any shape, and with the lines in any order.
# It puts a bed on, or level with, one that a tied bed shows to be younger. The seeds are fixed, so
# that a failure can be repeated.
seed=0
for shape in "30000 5 1" "6000 25 3" "1500 100 10" "3 50000 2"; do
  set -- $shape
  for tied_to in previous first any; do
    for relation in overlies correlates; do
      seed=$((seed + 1))
      drawn=$(awk -v seed=$seed -v holes="$1" -v beds="$2" -v gap="$3" -v relation=$relation \
        "$awk_between"'
        BEGIN {
          srand(seed)
          split("forward reversed shuffled", orders)
          tied = 1 + gap * between(0, int((beds - 2) / gap))
          older = between(1, holes) "-" between(1, tied)
          younger = between(1, holes) "-" between(tied + 1, beds)
          print orders[between(1, 3)], older, relation, younger
        }')
      check seed=$seed holes="$1" beds="$2" gap="$3" tied_to=$tied_to order="${drawn%% *}" \
        "mistake=${drawn#* }"
    done
  done
done
