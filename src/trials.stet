// Reads field trials from CSV.
import csv
import unicode
import ./dittos
import ./tally { Hours, Tally }

// Two trials ran under like conditions only if both of these are spelled the same.
pub data Condition { floor: Text, payload: Text }

// The robot is blank if no column of robots was named.
pub data Trial { build: Text, condition: Condition, tally: Tally, robot: Text = "" }

type Column = build | floor | payload | hours | faults | robot(heading: Text)

const usual_columns: List<Column> = [:build, :floor, :payload, :hours, :faults]

fn Column.heading(self) -> Str {
  match self {
    :build => "build"
    :floor => "floor"
    :payload => "payload"
    :hours => "hours"
    :faults => "faults"
    :robot(heading) => heading
  }
}

fn as_heading(name: Str) -> Text { unicode.trim(name).lower_ascii() }

pub fn can_name_robot_column(name: Str) -> Bool {
  heading = as_heading(name)
  not heading.is_empty() and usual_columns.all(column => column.heading() != heading)
}

pub type Problem =
  | not_utf8
  | not_csv(csv.ErrorKind)
  | ditto_mark
  | missing_column(Column)
  | blank(Column)
  | unprintable(Column)
  | bad_hours
  | bad_faults
  | faults_without_hours
  | too_large

pub data BadLine { line: Size, problem: Problem }

pub fn BadLine.message(self) -> Text {
  reason: Text = match @problem {
    :not_utf8 => "the text isn't UTF-8"
    :not_csv(kind) => "{kind.message()}"
    :ditto_mark => "a quote isn't closed on its line, and a lone quote may be a ditto mark"
    :missing_column(column) => "there's no column named {column.heading()}"
    :blank(column) => "the {column.heading()} is blank"
    :unprintable(column) => "the {column.heading()} has a control character"
    :bad_hours => "hours must be a number from 0 to 9 trillion, with at most 6 decimal places"
    :bad_faults => "faults must be a whole number from 0 to 9 quintillion"
    :faults_without_hours => "there are faults but no driving time"
    :too_large => "the hours or the faults add up to more than can be counted exactly"
  }

  "line {@line}: {reason}"
}

// A row's cells, with the heading of each.
data Cells { headings: [Text], values: [Text] } where headings.size == values.size

fn cell(row: Cells, column: Column) -> Str {
  unicode.trim(row.values[row.headings.find(column.heading()) else panic("the header was checked")])
}

fn read_name(row: Cells, column: Column, may_be_blank: Bool) -> Text {
  name = cell(row, column)
  if name.is_empty() and not may_be_blank { fail Problem.blank(column) }
  if name.chars.any(char => char.is_unsafe_to_print()) { fail Problem.unprintable(column) }
  name
}

fn read_tally(hours_cell: Str, faults_cell: Str) -> Tally {
  hours = Hours.read(hours_cell) else fail Problem.bad_hours
  if hours < 0 { fail Problem.bad_hours }
  faults = faults_cell.to_int() else fail Problem.bad_faults
  if faults < 0 { fail Problem.bad_faults }
  if hours == 0 and faults > 0 { fail Problem.faults_without_hours }
  Tally { hours, faults }
}

fn read_trial(headings: [Text], values: [Text], robot_column: Column?) -> Trial {
  if values.size != headings.size { fail Problem.not_csv(:wrong_cell_count) }
  row = Cells { headings, values }
  build = read_name(row, :build, may_be_blank: false)
  counts = read_tally(cell(row, :hours), cell(row, :faults))

  // A row with no hours only says that the build exists, so it needs no condition.
  may_be_blank = not counts.is_driven()
  floor = read_name(row, :floor, may_be_blank)
  payload = read_name(row, :payload, may_be_blank)
  robot: Text = if robot_column is some(column) { read_name(row, column, may_be_blank) } else { "" }
  Trial { build, condition: Condition { floor, payload }, tally: counts, robot }
}

// csv.named_reader isn't used, because it refuses a repeated name even among the ignored columns.
fn read_headings(edit reader: csv.Reader, robot_column: Column?) -> List<Text> {
  headings: List<Text> = if reader.next() { reader.row.map(name => as_heading(name)) } else { [] }

  var needed = copy usual_columns
  if robot_column is some(column) { needed.push(column) }
  for column in needed {
    count = headings.count(heading => heading == column.heading())
    if count == 0 {
      fail BadLine { line: reader.line, problem: :missing_column(column) }
    }

    if count > 1 {
      fail BadLine { line: reader.line, problem: :not_csv(:duplicate_column) }
    }
  }

  headings
}

fn read_rows(take reader: csv.Reader, headings: [Text], robot_column: Column?) -> List<Trial> {
  // **No row is dropped.** It reads to the end, and each call but that last one gives a trial.
  claim if succeeds { last csv.Reader.next returned false }
  claim if succeeds { result.size == csv.Reader.next.calls.size - 1 }

  var trials = List<Trial>(), total = tally.nothing
  while reader.next() {
    invariant trials.size == csv.Reader.next.calls.size

    line = reader.line
    trial = read_trial(headings, reader.row, robot_column) catch problem {
      fail BadLine { line, problem }
    }

    // Every later sum is a part of this one, so none of them can overflow.
    total = total.checked_plus(trial.tally) else fail BadLine { line, problem: :too_large }
    trials.push(trial)
  }

  trials
}

// Returns a file's text, or fails at the first line that isn't UTF-8.
pub fn decode(bytes: [u8]) -> Str {
  bytes.utf8() else {
    at = bytes.find_invalid_utf8() else panic("it isn't UTF-8")
    fail BadLine { line: 1 + bytes[..at].count(byte => byte == '\n'), problem: :not_utf8 }
  }
}

fn read_csv(text: Str, robot_column: Column?) -> List<Trial> {
  var reader = csv.reader(text, ',')
  {
    headings = read_headings(edit reader, robot_column)
    read_rows(reader, headings, robot_column)
  } catch csv.ParseError(e) {
    fail BadLine { line: e.line, problem: :not_csv(e.kind) }
  }
}

// Returns a trial for each row, or fails at the first line that can't be used.
pub fn read(text: Str, robot_column_name: Text? = none) -> List<Trial> {
  robot_column = robot_column_name.map(name => Column.robot(as_heading(name)))
  ditto = dittos.find_row(text).map(line => BadLine { line, problem: :ditto_mark })
  trials = read_csv(text, robot_column) catch other {
    // An earlier line's problem comes first. Any other may be the ditto mark's doing.
    fail if ditto is some(mark) and mark.line <= other.line { mark } else { other }
  }

  if ditto is some(mark) { fail mark }
  trials
}
