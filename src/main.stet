// whichbuild [FILE]
//
// Reads field trials, and reports where in a series of firmware builds a fault became more common.
import cli
import io
import system
import ./trials

// Finds the firmware build in which a fault became more common.
data Options {
  file: cli.File?,  // CSV with the columns build, floor, payload, hours and faults
}

Options is cli.Cli { file as "FILE" }

type Failure = bad_trials(Text) | read_failed(Text) | write_failed(Text)

fn read_input(file: cli.File?) -> Text {
  bytes = io.reader_or_stdin(file?.path()).read_all() catch e { fail Failure.read_failed("{e}") }
  bytes.into_text() else fail Failure.bad_trials("the input isn't UTF-8")
}

fn run(options: Options) {
  input = read_input(options.file)
  rows = trials.read(input) catch e { fail Failure.bad_trials(e.message()) }
  io.with_stdout(add => add("{rows.size.with_noun("trial", "trials")}\n")) catch e {
    fail Failure.write_failed("the output is incomplete: {e.text()}")
  }
}

fn report_error(exit_code: u8, message: Str) -> u8 {
  io.report(exit_code, "whichbuild: {system.unquoted_line(message)}")
}

fn main() -> u8 {
  options = cli.read<Options>("whichbuild") catch e { return cli.report(e) }
  run(options) catch failure {
    return match failure {
      :bad_trials(message) => report_error(1, message)
      :read_failed(message) => report_error(2, message)
      :write_failed(message) => report_error(3, message)
    }
  }

  0
}
