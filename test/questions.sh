#!/bin/sh
# A batch of questions of the library, about nearby beds in a large survey, has to be answered within
# ten seconds.
set -e
. "$(dirname "$0")/helpers.sh"

enter_new_caller asker "survey, wanted"

cat > src/main.stet <<'END'
import io
import geo/strata { AgeOrder }

// Prints each question's two features again, with its answer.
fn main() {
  order = AgeOrder(strata.parse(io.read_text("survey")))
  for line in io.read_text("wanted").lines() {
    [first, second, _] = line.words().list() else panic("a question has three words")
    answer = match order.compare(first, second) {
      :older(_) => "older"
      :younger(_) => "younger"
      :same_age(_) => "same_age"
      :undetermined => "undetermined"
      :same_feature => "same_feature"
    }

    Console.print("{first} {second} {answer}")
  }
}
END

stet build src/main.stet -o asker

# Takes a name for the batch. Each line of the input has two features and the right answer.
ask() {
  cat > wanted
  within 10 ./asker > got || { echo "$1: not answered in time"; exit 1; }
  [ -s wanted ] && cmp wanted got || { echo "$1: wrong answers"; exit 1; }
}

survey holes=100 beds=1000 gap=10 > survey

awk 'BEGIN {
  for (h = 1; h <= 100; h++) for (b = 1; b <= 995; b++) {
    print h "-" b, h "-" (b + 5), "older"
  }
}' | ask "the older first"

awk 'BEGIN {
  for (h = 1; h <= 100; h++) for (b = 1; b <= 995; b++) {
    print h "-" (b + 5), h "-" b, "younger"
  }
}' | ask "the younger first"

awk 'BEGIN {
  for (h = 2; h <= 100; h++) for (b = 4; b <= 994; b += 10) {
    print h "-" b, (h - 1) "-" b, "undetermined"
  }
}' | ask "neighbors"

# Any two nearby beds are as quick, whichever is named first, whatever the answer and however the
# lines are ordered. Beds of different boreholes are only in order if a tied bed's level is between
# them, or is one of theirs. The seeds are fixed, so that a failure can be repeated.
seed=0
for order in forward reversed shuffled; do
  for gap in 1 10 40; do
    seed=$((seed + 1))
    survey seed=$seed holes=100 beds=1000 gap=$gap order=$order > survey
    awk -v seed=$seed -v gap=$gap "$awk_between"'
      BEGIN {
        srand(seed)
        for (question = 0; question < 20000; question++) {
          hole = between(0, 97); h1 = hole + between(1, 3); h2 = hole + between(1, 3)
          bed = between(0, 988); b1 = bed + between(1, 12); b2 = bed + between(1, 12)
          low = b1 < b2 ? b1 : b2
          high = b1 + b2 - low
          last_tied = high - (high - 1) % gap
          if (h1 != h2 && last_tied < low) answer = "undetermined"
          else if (b1 != b2) answer = b1 < b2 ? "older" : "younger"
          else answer = h1 == h2 ? "same_feature" : "same_age"
          print h1 "-" b1, h2 "-" b2, answer
        }
      }' | ask "seed=$seed gap=$gap order=$order"
  done
done
