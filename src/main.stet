// whichbuild [--trial-suffix WORD]... [--robot-column NAME] [--since BUILD] [FILE]
//
// Reads field trials, and reports where in a series of firmware builds a fault became more common.
import cli
import io
import system
import unicode
import ./advice
import ./caution
import ./history { History }
import ./report { RobotNotes }
import ./robots { Screening }
import ./since
import ./stretches { Division }
import ./trials

// Finds the firmware build in which a fault became more common.
data Options {
  file: cli.File?,             // CSV with the columns build, floor, payload, hours and faults
  trial_words: List<Word>,     // another word that marks a trial build, as rc does in 2.4-rc1
  robot_column: RobotColumn?,  // the column of robots, to tell a bad robot from a bad build
  since: Label?,               // the build to start from, setting aside the older ones
}

type Word = Text
  where not it.is_empty() and it.bytes.all(byte => byte.is_letter()), "must be letters from a to z"

type RobotColumn = Text
  where trials.can_name_robot_column(it), "can't be blank, or one of the five usual columns"

type Label = Text where not unicode.trim(it).is_empty(), "can't be blank"

Options is cli.Cli {
  file as "FILE",
  trial_words as "--trial-suffix WORD",
  robot_column as "--robot-column NAME",
  since as "--since BUILD"
}

type Failure = bad_trials(Text) | read_failed(Text) | write_failed(Text)

fn read_input(file: cli.File?) -> List<u8> {
  io.reader_or_stdin(file?.path()).read_all() catch e { fail Failure.read_failed("{e}") }
}

// This is apart from `run` so that the file and its rows are freed before the scoring starts.
fn read_history(options: Options) -> History {
  input = read_input(options.file)
  rows = trials.read(trials.decode(input), options.robot_column) catch e {
    fail Failure.bad_trials(e.message())
  }

  History(rows, options.trial_words) catch e { fail Failure.bad_trials(e.message) }
}

fn choose_start(options: Options, builds: [Text], screening: Screening) -> Size {
  given = options.since else return 0
  label = unicode.trim(given)
  since.find_start(label, builds, screening.kept) catch e {
    fail Failure.bad_trials("can't start from {label}: {e.reason}")
  }
}

fn run(options: Options) {
  past = read_history(options)
  has_robots = options.robot_column is not none
  screening = if has_robots { Screening(past.runs) } else { Screening { kept: past.runs } }
  start = choose_start(options, past.builds, screening)
  Screening { bad, builds_driven_by_bad, kept } = take screening
  division = Division(kept, past.builds.size, start)
  rests_on = if has_robots { caution.robot_behind_suspects(division.verdict.finding) } else { none }
  robot_notes = RobotNotes { bad, builds_driven_by_bad, rests_on }
  next = advice.next_trial(division.verdict)
  text = report.write(past.builds, division, robot_notes, next)
  io.with_stdout(add => add(text)) catch e {
    fail Failure.write_failed("the output is incomplete: {e.text()}")
  }
}

fn report_error(exit_code: u8, message: Str) -> u8 {
  io.report(exit_code, "whichbuild: {system.unquoted_line(message)}")
}

pub fn main() -> u8 {
  options = cli.read<Options>("whichbuild") catch e { return cli.report(e) }
  run(options) catch failure {
    return match failure {
      :bad_trials(message) => report_error(1, message)
      :read_failed(message) => report_error(2, message)
      :write_failed(message) => report_error(3, message)
    }
  }

  0
}
