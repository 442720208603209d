# What the scripts share. They read it with `.`, and it isn't a test, since it has no #! line.

project=$(cd "$(dirname "$0")/.." && pwd)

# Prints a survey of tied boreholes. Takes the settings for survey.awk, such as holes=100.
survey() {
  for setting; do shift; set -- "$@" -v "$setting"; done
  awk "$@" -f "$project/test/survey.awk"
}

# Takes a number of seconds and a command, and stops any program that it starts after that long. It's
# counted in the processor's time, so that a busy machine doesn't fail a test.
within() {
  (ulimit -t "$1"; shift; "$@")
}

# Makes a project of this name that imports the library, and moves into its folder. A second argument
# lists the files that it may read.
enter_new_caller() {
  stet new "$1" tool empty > /dev/null
  cd "$1"
  if [ -n "$2" ]; then echo "  may read $2" >> package.stet; fi
  stet add "$project" geo/strata
}

# Goes in front of an awk program that draws whole numbers.
awk_between='function between(low, high) { return low + int(rand() * (high - low + 1)) }'
