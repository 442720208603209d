// The words in which the command gives its results.
import ./age_order { Answer, Conflict }
import ./field_file { BadLine }
import ./inquiry { Outcome }
import ./observation { Observation }
import ./pool { Source }

pub fn text(outcome: Outcome) -> Text {
  withdrawals(outcome.withdrawn) + match outcome.finding {
    :conflict(found) => conflict(found)
    :no_conflict(observation_count) => no_conflict(observation_count)
    :answer(first, second, found) => answer(first, second, found)
  }
}

// If there are several files, each line is given by its file and its number within that file.
pub fn bad_line(bad: BadLine, files: [Source]) -> Text {
  if files.size == 1 { return "{bad}" }

  problem = bad.problem.worded(number => {
    earlier = pool.place_of(files, number)
    "line {earlier.number} of {files[earlier.file].name}"
  })

  place = pool.place_of(files, bad.number)
  "{files[place.file].name}: line {place.number}: {problem}"
}

// Heads each report, so that nobody forgets what it leaves out.
fn withdrawals(labels: [Text]) -> Text {
  if labels.is_empty() { "" } else { "Withdrawn: {labels.join(", ")}\n" }
}

fn no_conflict(observation_count: Int) -> Text {
  "No conflict in {observation_count.with_noun("observation", "observations")}.\n"
}

fn conflict(found: Conflict) -> Text {
  count = found.observations.size
  heading = if count == 1 {
    "Conflict: this observation can't be true."
  } else {
    "Conflict: these {count} observations can't all be true."
  }

  "{heading}\n{citations(found.observations)}"
}

fn answer(first: Str, second: Str, found: Answer) -> Text {
  match found {
    :older(cited) => "{first} is older than {second}.\n{citations(cited)}"
    :younger(cited) => "{first} is younger than {second}.\n{citations(cited)}"
    :same_age(cited) => "{first} is the same age as {second}.\n{citations(cited)}"
    :undetermined => "Undetermined: the observations don't put {first} and {second} in order.\n"
    :same_feature => "{first} is neither older nor younger than itself.\n"
  }
}

fn citations(cited: [Observation]) -> Text {
  var lines = ""
  for seen in cited {
    meaning = if seen.is_tie() { "same age" } else { "{seen.older()} is older" }
    lines.add("  {seen} ({seen.relation.principle}: {meaning})\n")
  }

  lines
}
