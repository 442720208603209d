// The command `strata`, which loads field files and prints what the library makes of them.
import cli
import io
import system
import ./field_file { BadLine }
import ./inquiry { Inquiry, Outcome, Question }
import ./pool { Source }
import ./report

// Works out the relative ages of rocks from the observations in a field file.
data Options {
  also: List<cli.File>,  // read this field file too, and pool the observations
  withdraw: List<Text>,  // leave out this observation, for this run only
  command: Command,
}

type Command =
  | check(file: cli.File)  // report a smallest conflict, if there is one
  | compare(file: cli.File, first: Text, second: Text)  // say which feature is older, and why

Options is cli.Cli {
  also as "--also FILE", withdraw as "-w --withdraw LABEL", command as "COMMAND"
}

table Status  | exit_code: u8 {
  answered    | 0
  conflict    | 1
  bad_input   | 2
  output_lost | 3
}

// A bad line, put into words while the files that it points into are at hand.
type RefusedLine { message: Text }

RefusedLine is Shown {
  fn text(self) -> Text { @message }
}

fn Command.file(self) -> cli.File {
  match self {
    :check(file) | :compare(file, _, _) => file
  }
}

fn Options.files(self) -> List<cli.File> { [@command.file()] + @also }

// There's a source for each file that was named, in order, which holds what was read from it.
spec fn were_read(named: [cli.File], files: [Source]) -> Bool {
  files.size == named.size and every at, file in files {
    any io.read_text(path, _) returned text { path == named[at].path() and file.text == text }
  }
}

fn read_all(named: [cli.File]) -> List<Source> {
  claim if succeeds { were_read(named, result) }

  named.map(file => Source { name: file.text(), text: io.read_text(file.path()) })
}

// The outcome is right for this command line, and for what was read from every file that it names.
spec fn is_right(outcome: Outcome, options: Options) -> Bool {
  question: Question = match options.command {
    :check(_) => :check
    :compare(_, first, second) => :compare(first, second)
  }

  any files: List<Source> {
    were_read([options.command.file()] + options.also, files)
      and Inquiry { files, withdraw: options.withdraw, question }.is_settled_by(outcome)
  }
}

fn run(options: Options) -> Outcome {
  claim if succeeds { is_right(result, options) }

  question: Question = match options.command {
    :check(_) => :check
    :compare(_, first, second) => :compare(first, second)
  }

  files = read_all(options.files())
  inquiry = Inquiry { files, withdraw: options.withdraw, question }
  inquiry.outcome() catch BadLine(bad) {
    fail RefusedLine { message: report.bad_line(bad, inquiry.files) }
  }
}

fn report_error(status: Status, message: Str) -> u8 {
  io.report(status.exit_code, "strata: {system.unquoted_line(message)}")
}

fn main() -> u8 {
  // With exit code 0 or 1, it has printed the report of a right outcome and nothing else, and 1
  // means a conflict.
  claim if result <= 1 {
    any cli.read<Options>(_, _, _, _, _) returned options {
      any run(_) returned outcome {
        is_right(outcome, options)
          and io.printed() == report.text(outcome).bytes
          and (result == 1) == (outcome.finding is :conflict(_))
      }
    }
  }

  // It never changes a file.
  claim never uses files except [files.read]

  options = cli.read<Options>("strata") catch e { return cli.report(e) }
  outcome = run(options) catch e { return report_error(:bad_input, "{e}") }
  output = report.text(outcome)
  io.with_stdout(add => add(output)) catch e {
    return report_error(:output_lost, "the output is incomplete: {e}")
  }

  status: Status = if outcome.finding is :conflict(_) { :conflict } else { :answered }
  status.exit_code
}
