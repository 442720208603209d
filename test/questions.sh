#!/bin/sh
# A batch of questions of the library, about nearby beds in a large survey, has to be answered within
# ten seconds. That's counted in the processor's time, so that a busy machine doesn't fail the test.
set -e

library=$(cd "$(dirname "$0")/.." && pwd)
stet new asker tool empty > /dev/null
cd asker
echo "  may read survey, wanted" >> package.stet
stet add "$library" geo/strata

cat > src/main.stet <<'END'
import io
import geo/strata { AgeOrder }

// Prints each question's two features again, with its answer.
fn main() {
  order = AgeOrder(strata.parse(io.read_text("survey")))
  for line in io.read_text("wanted").lines() {
    [first, second, _] = line.words().list() else panic("a question has three words")
    answer = match order.compare(first, second) {
      :older(_) => "older"
      :younger(_) => "younger"
      :same_age(_) => "same_age"
      :undetermined => "undetermined"
      :same_feature => "same_feature"
    }

    Console.print("{first} {second} {answer}")
  }
}
END

stet build src/main.stet -o asker

# Takes a name for the batch. Each line of the input has two features and the right answer.
ask() {
  cat > wanted
  (ulimit -t 10; exec ./asker > got) || { echo "$1: not answered in time"; exit 1; }
  [ -s wanted ] && cmp wanted got || { echo "$1: wrong answers"; exit 1; }
}

awk -v holes=100 -v beds=1000 -v gap=10 -f "$library/test/survey.awk" > survey

awk 'BEGIN {
  for (h = 1; h <= 100; h++) for (b = 1; b <= 995; b++) {
    print h "-" b, h "-" (b + 5), "older"
  }
}' | ask "the older first"

awk 'BEGIN {
  for (h = 1; h <= 100; h++) for (b = 1; b <= 995; b++) {
    print h "-" (b + 5), h "-" b, "younger"
  }
}' | ask "the younger first"

awk 'BEGIN {
  for (h = 2; h <= 100; h++) for (b = 4; b <= 994; b += 10) {
    print h "-" b, (h - 1) "-" b, "undetermined"
  }
}' | ask "neighbors"
