// The command `strata`, which loads a field file and prints what the library makes of it.
import cli
import io
import system
import ./age_order { AgeOrder }
import ./field_file
import ./report
import ./spelling

// Works out the relative ages of rocks from the observations in a field file.
data Options {
  withdraw: List<Text>,  // leave out this observation, for this run only
  command: Command,
}

type Command =
  | check(file: cli.File)  // report a smallest conflict, if there is one
  | compare(file: cli.File, first: Text, second: Text)  // say which feature is older, and why

Options is cli.Cli { withdraw as "-w --withdraw LABEL", command as "COMMAND" }

table Status  | exit_code: u8 {
  answered    | 0
  conflict    | 1
  bad_input   | 2
  output_lost | 3
}

fn run(options: Options) -> (Status, Text) {
  file = match options.command {
    :check(named) | :compare(named, _, _) => named
  }

  var book = field_file.parse(io.read_text(file.path()))
  for label in options.withdraw { book.withdraw(spelling.tidy(label)) }

  heading = report.withdrawals(book)
  order = AgeOrder(book) catch conflict { return (:conflict, heading + report.conflict(conflict)) }
  findings = match options.command {
    :check(_) => report.no_conflict(order.observations.size)
    :compare(_, first, second) => compare(order, spelling.tidy(first), spelling.tidy(second))
  }

  (:answered, heading + findings)
}

fn compare(order: AgeOrder, first: Str, second: Str) -> Text {
  report.answer(first, second, order.compare(first, second))
}

fn report_error(status: Status, message: Str) -> u8 {
  io.report(status.exit_code, "strata: {system.unquoted_line(message)}")
}

fn main() -> u8 {
  options = cli.read<Options>("strata") catch e { return cli.report(e) }
  (status, output) = run(options) catch e { return report_error(:bad_input, "{e}") }
  io.with_stdout(add => add(output)) catch e {
    return report_error(:output_lost, "the output is incomplete: {e}")
  }

  status.exit_code
}
