// One question about one or more field files, from what the user wrote to what they're told.
import ./age_order { AgeOrder, Answer, Conflict, UnknownFeature, is_named_in }
import ./evidence { History, can_all_be_true, has_contact, has_tie, is_chain }
import ./field_file { BadLine }
import ./field_format { is_stated_in, is_well_formed, is_withdrawn_in }
import ./notebook { Notebook, UnknownLabel }
import ./observation { Observation }
import ./pool { Source }
import ./slips { differ_by_slip }
import ./spelling { tidied }

// The files, the labels to withdraw besides those that they do, and the question, as typed.
pub data Inquiry { files: List<Source>, withdraw: List<Text>, question: Question }

pub type Question = check | compare(first: Text, second: Text)

pub data Outcome { withdrawn: List<Text>, finding: Finding }

pub type Finding =
  | conflict(Conflict)
  | no_conflict(observation_count: Int)
  | answer(first: Text, second: Text, Answer)

pub fn Inquiry.outcome(self) -> Outcome fails BadLine | UnknownLabel | UnknownFeature {
  claim if succeeds { @is_settled_by(result) }

  // It only refuses a line that's at fault, or a label or a feature that no file has.
  claim if fails BadLine(bad) { @has_bad_line(bad) }
  claim if fails UnknownLabel(unknown) { @has_unknown_label(unknown.label) }
  claim if fails UnknownFeature(unknown) { @has_unknown_feature(unknown.name) }

  book = @notebook()
  Outcome { withdrawn: book.withdrawn.keys(), finding: @finding_in(book) }
}

fn Inquiry.notebook(self) -> Notebook {
  claim if succeeds { @is_held_in(result) and @is_readable() and @has_no_slips() }
  claim if fails BadLine(bad) { @has_bad_line(bad) }
  claim if fails UnknownLabel(unknown) { @has_unknown_label(unknown.label) }

  var book = field_file.parse_lines(pool.lines(@files))
  for done, typed in @withdraw {
    invariant every seen: Observation {
      book.observations.has(seen) == is_stated_in(@lines(), seen)
    }

    invariant every each in @withdraw[..done] { @has_label(tidied(each)) }

    book.withdraw(spelling.tidy(typed))
  }

  book
}

fn Inquiry.finding_in(self, book: Notebook) -> Finding {
  proved require @is_held_in(book)
  claim if succeeds { @supports(result) }

  prove every seen: Observation { book.standing().has(seen) == @counts(seen) }
  prove every history: History { history.fits(book.standing()) == @allows(history) }
  prove every name: Text { is_named_in(name, book.observations) == @has_feature(name) }
  order = AgeOrder(book) catch conflict { return :conflict(conflict) }
  match @question {
    :check => :no_conflict(order.observations.size)
    :compare(typed_first, typed_second) => {
      (first, second) = (spelling.tidy(typed_first), spelling.tidy(typed_second))
      :answer(first, second, order.compare(first, second))
    }
  }
}

spec fn Inquiry.lines(self) -> [Str] { pool.lines_of(@files) }

spec fn Inquiry.is_held_in(self, book: Notebook) -> Bool {
  (every seen: Observation { book.observations.has(seen) == is_stated_in(@lines(), seen) })
    and every label: Text { book.withdrawn.has(label) == @withdraws(label) }
}

// Nothing that the user wrote was passed over, no slip made two features of one, the outcome lists
// just the labels that they withdrew, and its finding is right.
pub spec fn Inquiry.is_settled_by(self, outcome: Outcome) -> Bool {
  @is_readable()
    and @has_no_slips()
    and @supports(outcome.finding)
    and every label: Text { outcome.withdrawn.has(label) == @withdraws(label) }
}

// Every line can be read, and every label that was typed is in one of the files.
spec fn Inquiry.is_readable(self) -> Bool {
  (every line in @lines() { is_well_formed(line) })
    and every typed in @withdraw { @has_label(tidied(typed)) }
}

spec fn Inquiry.has_no_slips(self) -> Bool {
  every first: Text, second: Text {
    if @has_feature(first) and @has_feature(second) { not differ_by_slip(first, second) }
  }
}

spec fn Inquiry.has_label(self, label: [u8]) -> Bool {
  any seen: Observation { is_stated_in(@lines(), seen) and label == seen.label }
}

spec fn Inquiry.has_feature(self, name: Str) -> Bool {
  any seen: Observation {
    is_stated_in(@lines(), seen) and (seen.subject == name or seen.object == name)
  }
}

spec fn Inquiry.withdraws(self, label: Str) -> Bool {
  is_withdrawn_in(@lines(), label) or any typed in @withdraw { tidied(typed) == label }
}

// The user wrote this observation, and hasn't withdrawn it.
spec fn Inquiry.counts(self, seen: Observation) -> Bool {
  is_stated_in(@lines(), seen) and not @withdraws(seen.label)
}

spec fn Inquiry.counts_all(self, cited: [Observation]) -> Bool {
  every seen in cited { @counts(seen) }
}

// These ages fit every observation that counts.
spec fn Inquiry.allows(self, history: History) -> Bool {
  every seen: Observation {
    if @counts(seen) { history.bears_out(seen) }
  }
}

spec fn Inquiry.supports(self, finding: Finding) -> Bool {
  is_possible = any history: History { @allows(history) }
  match finding {
    :conflict(found) => @has_smallest_conflict(found.observations)
    :no_conflict(_) => is_possible and @question is :check
    :answer(first, second, answer) => is_possible
      and @question is :compare(typed_first, typed_second)
      and tidied(typed_first) == first
      and tidied(typed_second) == second
      and @has_feature(first)
      and @has_feature(second)
      and @supports_answer(first, second, answer)
  }
}

spec fn Inquiry.has_smallest_conflict(self, cited: [Observation]) -> Bool {
  @counts_all(cited) and not can_all_be_true(cited) and every other: List<Observation> {
    if @counts_all(other) and other.size < cited.size { can_all_be_true(other) }
  }
}

spec fn Inquiry.supports_answer(self, first: Str, second: Str, answer: Answer) -> Bool {
  match answer {
    :older(cited) => @supports_order(cited, first, second)
    :younger(cited) => @supports_order(cited, second, first)
    :same_age(cited) => first != second
      and @counts_all(cited)
      and is_chain(cited, first, second)
      and not has_contact(cited)
    :undetermined => @allows_order(first, second) and @allows_order(second, first)
    :same_feature => first == second
  }
}

// The chain puts the two in order, and only has a tie if no chain can do without one.
spec fn Inquiry.supports_order(self, cited: [Observation], older: Str, younger: Str) -> Bool {
  @counts_all(cited)
    and is_chain(cited, older, younger)
    and has_contact(cited)
    and every other: List<Observation> {
      if has_tie(cited) and @counts_all(other) and is_chain(other, older, younger) {
        has_tie(other)
      }
    }
}

spec fn Inquiry.allows_order(self, older: Str, younger: Str) -> Bool {
  any history: History {
    @allows(history) and history.age(older) > history.age(younger)
  }
}

spec fn Inquiry.has_bad_line(self, bad: BadLine) -> Bool {
  1 <= bad.number <= @lines().size and field_file.is_at_fault(@lines(), bad.number - 1, bad.problem)
}

spec fn Inquiry.has_unknown_label(self, label: Str) -> Bool {
  not @has_label(label) and any typed in @withdraw { tidied(typed) == label }
}

spec fn Inquiry.has_unknown_feature(self, name: Str) -> Bool {
  @question is :compare(first, second)
    and (tidied(first) == name or tidied(second) == name)
    and not @has_feature(name)
}
