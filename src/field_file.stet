// Reads a field file, which looks like this:
//
//     # Road cut, north side
//     S1: shale overlies sandstone
//     C1: "basalt dike" cuts shale
//     T1: shale correlates "south shale"
//     withdraw S1  # The beds are overturned.
//
// A line that can't be read is refused and never skipped, since it may hold an observation.
import ./field_format {
  is_label_in, is_stated_in, is_well_formed, is_withdrawn_in, says_nothing, states, withdraws,
  words_of,
}
import ./look_alikes { are_alike }
import ./mixups { Mention, Mixup }
import ./notebook { LabelInUse, Notebook, UnknownLabel }
import ./observation { Observation, Relation }
import ./slips { differ_by_slip }
import ./spelling

pub type Problem =
  | malformed
  | unknown_relation(Text)
  | unclosed_quote
  | stray_quote
  | blank_name
  | joined_hash
  | control_character
  | look_alike(name: Text, earlier: Text, earlier_line: Int)
  | slip(name: Text, earlier: Text, earlier_line: Int)
  | label_in_use(RepeatedLabel)
  | unknown_label(UnknownLabel)

// `earlier_line` has the label's first observation.
pub data RepeatedLabel { label: Text, earlier_line: Int }

pub Problem is Shown {
  fn text(self) -> Text { @worded(number => "line {number}") }
}

// `name_line` says how to refer to another line, given its number.
internal fn Problem.worded(self, name_line: fn(Int) -> Text) -> Text {
  match self {
    :malformed => "expected `LABEL: FEATURE RELATION FEATURE` or `withdraw LABEL`, "
      + "with quotes around a name that has spaces"
    :unknown_relation(word) =>
      "\"{word}\" isn't one of {Relation.all.map(each => each.name).join(", ")}"
    :unclosed_quote => "a quote isn't closed"
    :stray_quote => "a quote is out of place: use a pair of straight ones, around the whole name"
    :blank_name => "a name is blank"
    :joined_hash => "put spaces around a # that starts a comment, "
      + `or quotes around a word that has one, as in "bed #3" or "S#1:"`
    :control_character => "there's a control character"
    :look_alike(name, earlier, earlier_line) =>
      "\"{name}\" looks like \"{earlier}\" on {name_line(earlier_line)}, but has other characters"
    :slip(name, earlier, earlier_line) =>
      "\"{name}\" differs from \"{earlier}\" on {name_line(earlier_line)} only in case or final "
        + "punctuation: spell them the same, or rename one if they're two features"
    :label_in_use(repeated) =>
      "{LabelInUse { label: repeated.label }} on {name_line(repeated.earlier_line)}"
    :unknown_label(reason) => "{reason}"
  }
}

// Lines are numbered from 1.
pub data BadLine { number: Int, problem: Problem }

pub BadLine is Shown {
  fn text(self) -> Text { "line {@number}: {@problem}" }
}

type Line = blank | observation(Observation) | withdrawal(Text)

pub fn parse(text: Str) -> Notebook { parse_lines(text.lines()) }

// The lines may come from several files. A refusal numbers them straight through.
pub fn parse_lines(lines: [Str]) -> Notebook {
  // Each line's observation arrives unchanged, and no other does.
  claim if succeeds {
    every seen: Observation { result.observations.has(seen) == is_stated_in(lines, seen) }
  }

  // A label is withdrawn exactly when a line withdraws it.
  claim if succeeds {
    every label: Text { result.withdrawn.has(label) == is_withdrawn_in(lines, label) }
  }

  // No line is skipped for being unreadable, and no two lines share a label.
  claim if succeeds {
    every line in lines { is_well_formed(line) }
  }

  claim if succeeds { field_format.has_distinct_labels(lines) }

  // No two labels look alike, and no two features do.
  claim if succeeds { has_no_look_alikes(result.observations) }

  // No two features differ only by a slip of case or a stop at the end, even withdrawn ones.
  claim if succeeds { has_no_slips(result.observations) }

  // A refusal points at a line that's at fault.
  claim if fails bad {
    1 <= bad.number <= lines.size and is_at_fault(lines, bad.number - 1, bad.problem)
  }

  // The order of these steps decides which refusal a user gets. The first stops at the earliest
  // line that's badly formed or repeats a label.
  var draft = read_draft(lines)
  refuse_any(:look_alike, draft.labels())
  features = draft.features()
  refuse_any(:look_alike, features)
  refuse_any(:slip, features)
  draft.apply_withdrawals()
  draft.book
}

pub spec fn is_at_fault(lines: [Str], at: Int, problem: Problem) -> Bool {
  require 0 <= at < lines.size

  match problem {
    // Both lines have the label. No label is repeated before this line, so they're its first two.
    :label_in_use(repeated) => 1 <= repeated.earlier_line <= at
      and field_format.has_label(lines[repeated.earlier_line - 1], repeated.label)
      and field_format.has_label(lines[at], repeated.label)
      and field_format.has_distinct_labels(lines[..at])
    :unknown_label(reason) =>
      withdraws(lines[at], reason.label) and not is_label_in(lines, reason.label)
    :look_alike(name, earlier, number) => are_alike(name, earlier)
      and field_format.has_label_or_feature(lines[at], name)
      and lines.get(number - 1) is some(line)
      and field_format.has_label_or_feature(line, earlier)
    :slip(name, earlier, number) => differ_by_slip(earlier, name)
      and field_format.has_feature(lines[at], name)
      and lines.get(number - 1) is some(line)
      and field_format.has_feature(line, earlier)
    else => not is_well_formed(lines[at])
  }
}

// A label may look like a feature, since neither can be mistaken for the other.
pub spec fn has_no_look_alikes(observations: [Observation]) -> Bool {
  every a in observations {
    every b in observations {
      not (are_alike(a.label, b.label)
        or are_alike(a.subject, b.subject)
        or are_alike(a.subject, b.object)
        or are_alike(a.object, b.object))
    }
  }
}

pub spec fn has_no_slips(observations: [Observation]) -> Bool {
  every a in observations {
    every b in observations {
      not (differ_by_slip(a.subject, b.subject)
        or differ_by_slip(a.subject, b.object)
        or differ_by_slip(a.object, b.subject)
        or differ_by_slip(a.object, b.object))
    }
  }
}

// What the lines say. The withdrawals wait until the end, so that one can be written above its
// observation. `line_numbers` has the line of each observation in the book.
type Draft { book: Notebook, line_numbers: List<Int>, withdrawals: List<Withdrawal> }

type Withdrawal { label: Text, line_number: Int }

spec fn Draft.has_observations_of(self, lines: [Str]) -> Bool {
  (every seen: Observation { @book.observations.has(seen) == is_stated_in(lines, seen) })
    and @line_numbers.size == @book.observations.size
    and every at, number in @line_numbers {
      1 <= number <= lines.size and states(lines[number - 1], @book.observations[at])
    }
}

spec fn Draft.has_withdrawals_of(self, lines: [Str]) -> Bool {
  @book.withdrawn.is_empty()
    and (every label: Text {
      if is_withdrawn_in(lines, label) {
        any each in @withdrawals { each.label == label }
      }
    })
    and every each in @withdrawals {
      1 <= each.line_number <= lines.size and withdraws(lines[each.line_number - 1], each.label)
    }
}

fn read_draft(lines: [Str]) -> Draft {
  claim if succeeds {
    result.has_observations_of(lines) and result.has_withdrawals_of(lines)
  }

  claim if succeeds {
    (every line in lines { is_well_formed(line) }) and field_format.has_distinct_labels(lines)
  }

  claim if fails bad {
    1 <= bad.number <= lines.size and is_at_fault(lines, bad.number - 1, bad.problem)
  }

  var draft = Draft { book: Notebook(), line_numbers: [], withdrawals: [] }
  for at, line in lines {
    invariant draft.has_observations_of(lines[..at])
    invariant draft.has_withdrawals_of(lines[..at])
    invariant every each in lines[..at] { is_well_formed(each) }
    invariant field_format.has_distinct_labels(lines[..at])

    number = at + 1
    entry = parse_line(line) catch problem { fail BadLine { number, problem } }
    match take entry {
      :blank => {}
      :observation(seen) => draft.add(seen, number)
      :withdrawal(label) => draft.withdrawals.push(Withdrawal { label, line_number: number })
    }
  }

  draft
}

fn Draft.add(edit self, take seen: Observation, number: Int) {
  @book.add(seen) catch LabelInUse { label } {
    repeated = RepeatedLabel { label, earlier_line: @line_with(label) }
    fail BadLine { number, problem: :label_in_use(repeated) }
  }

  @line_numbers.push(number)
}

fn Draft.line_with(self, label: Str) -> Int {
  at = @book.observations.find_where(seen => seen.label == label) else panic("the label is in use")
  @line_numbers[at]
}

fn Draft.labels(self) -> List<Mention> {
  List.filled_by(@book.observations.size, at => {
    Mention { name: @book.observations[at].label, line_number: @line_numbers[at] }
  })
}

// Each observation's subject, and then its object.
fn Draft.features(self) -> List<Mention> {
  claim lists_features(result, @book.observations, @line_numbers)

  var features = List<Mention>()
  features.reserve(2 * @book.observations.size)
  for at, seen in @book.observations {
    invariant lists_features(features, @book.observations[..at], @line_numbers)

    features.push(Mention { name: seen.subject, line_number: @line_numbers[at] })
    features.push(Mention { name: seen.object, line_number: @line_numbers[at] })
  }

  features
}

// Each feature is mentioned, and each mention has the line of an observation that names it.
spec fn lists_features(
  mentions: [Mention],
  observations: [Observation],
  line_numbers: [Int],
) -> Bool {
  (every seen in observations {
    (any mention in mentions { mention.name == seen.subject })
      and any mention in mentions { mention.name == seen.object }
  })
    and every mention in mentions {
      any at, seen in observations {
        line_numbers.get(at) == mention.line_number
          and (mention.name == seen.subject or mention.name == seen.object)
      }
    }
}

fn Draft.apply_withdrawals(edit self) {
  spec before = @book

  for done, Withdrawal { label, line_number } in @withdrawals {
    invariant every other: Text {
      @book.withdrawn.has(other)
        == (before.withdrawn.has(other) or any each in @withdrawals[..done] { each.label == other })
    }

    @book.withdraw(label) catch reason {
      fail BadLine { number: line_number, problem: :unknown_label(reason) }
    }
  }
}

// Refuses the later of two mentions that are mixed up in this way.
fn refuse_any(mixup: Mixup, mentions: [Mention]) {
  (i, j) = mixup.find_pair(mentions) else return
  (earlier, later) = (mentions[i], mentions[j])
  problem: Problem = match mixup {
    :look_alike => :look_alike(later.name, earlier.name, earlier.line_number)
    :slip => :slip(later.name, earlier.name, earlier.line_number)
  }

  fail BadLine { number: later.line_number, problem }
}

fn parse_line(line: Str) -> Line {
  claim succeeds == is_well_formed(line)
  claim if fails problem {
    problem is not :label_in_use(_) | :unknown_label(_) | :look_alike(_, _, _) | :slip(_, _, _)
  }

  claim if succeeds {
    match result {
      :blank => says_nothing(line)
      :observation(seen) => states(line, seen)
      :withdrawal(label) => withdraws(line, label)
    }
  }

  // This covers comments too, where a lone CR could hide the observation that follows it.
  if line.chars.any(c => c != '\t' and c.is_unsafe_to_print()) { fail Problem.control_character }

  match split_words(spelling.tidy(line)) {
    [] => :blank
    ["withdraw", label] => :withdrawal(label)
    [heading, subject, verb, object] => {
      label = (heading.strip_suffix(":") else fail Problem.malformed).trim()
      if label.is_empty() { fail Problem.malformed }
      relation = Relation.from_name(verb) else fail Problem.unknown_relation(verb)
      :observation(Observation { label, subject, relation, object })
    }
    else => fail Problem.malformed
  }
}

// The words before any comment. What's between double quotes is one word.
fn split_words(line: Str) -> List<Text> {
  claim succeeds == (words_of(line) is not none)
  claim if succeeds { words_of(line) == some(result.map(word => word.bytes)) }

  var words = List<Text>(), rest = line
  while next_word(rest.trim_start_chars(" ")) is some((word, after)) {
    invariant match words_of(rest) {
      some(more) => words_of(line) == some(words.map(each => each.bytes) + more)
      none => words_of(line) is none
    }

    words.push(word)
    rest = after
  }

  words
}

// The word that the text starts with, and what follows it. There's none at a comment or at the end.
fn next_word(text: Str) -> (Str, Str)? {
  if text.strip_prefix("\"") is some(quoted) {
    (inside, some(after)) = quoted.cut('"') else fail Problem.unclosed_quote
    name = inside.trim()
    if name.is_empty() { fail Problem.blank_name }
    return (name, after)
  }

  (word, after) = text.cut(' ')
  if word.bytes.all(byte => byte == '#') { return none }

  // In "#3: a cuts b" or "a cuts b#3", it's anyone's guess whether a comment has started.
  if word.has('#') { fail Problem.joined_hash }
  if spelling.has_stray_quote(word) { fail Problem.stray_quote }
  (word, after else "")
}
