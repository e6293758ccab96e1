import csv
import random

const header = "build,floor,payload,hours,faults\n"

fn refusal(text: Str, robot_column: Text? = none) -> Text {
  _ = read(text, robot_column) catch e { return e.message() }
  "accepted"
}

test "columns are found by name, and others are ignored" {
  text =
    "\u{feff}Faults,robot, Hours ,payload,floor,build\r\n3,r7, 1.25 ,\"30,5 kg\",epoxy ,1.0\r\n"
  expect read(text) == [
    Trial {
      build: "1.0",
      condition: Condition { floor: "epoxy", payload: "30,5 kg" },
      tally: Tally { hours: 1.25, faults: 3 },
    },
  ]
}

test "a no-break space is trimmed too" {
  expect read("{header}1.0\u{a0},\u{a0}epoxy,full,1\u{a0},0\n")
    == read("{header}1.0,epoxy,full,1,0\n")
}

test "a build that wasn't driven needs no condition" {
  expect read("{header}1.0,,,0,0\n").map(trial => trial.tally) == [tally.nothing]
}

test "a row that can't be used is named" {
  for (row, problem) in [
    (" ,epoxy,full,1,0", Problem.blank(:build)),
    ("1.1,,full,1,0", :blank(:floor)),
    ("1.1,epoxy,,1,0", :blank(:payload)),
    ("1.1\0x,epoxy,full,1,0", :unprintable(:build)),
    ("1.1,\"ep\noxy\",full,1,0", :unprintable(:floor)),
    ("1.1,epoxy,full,,0", :bad_hours),
    ("1.1,epoxy,full,-1,0", :bad_hours),
    ("1.1,epoxy,full,NaN,0", :bad_hours),
    ("1.1,epoxy,full,0.0000001,0", :bad_hours),
    ("1.1,epoxy,full,1,", :bad_faults),
    ("1.1,epoxy,full,1,-1", :bad_faults),
    ("1.1,epoxy,full,1,0.5", :bad_faults),
    ("1.1,epoxy,full,0,2", :faults_without_hours),
    ("1.1,epoxy,full,9223372036854,0", :too_large),
    ("1.1,epoxy,full,1,9223372036854775807", :too_large),
    ("1.1,epoxy,full,1", :not_csv(:wrong_cell_count)),
    ("1.1,epoxy,full,1,5,0", :not_csv(:wrong_cell_count)),
  ] {
    expect refusal("{header}1.0,epoxy,full,1,1\n{row}\n") == BadLine { line: 3, problem }.message()
  }
}

test "the header has each column once" {
  expect refusal("") == "line 1: there's no column named build"
  expect refusal("build,floor,hours,faults\n") == "line 1: there's no column named payload"
  expect read("Hours,{header}") fails BadLine { line: 1, problem: :not_csv(:duplicate_column) }
}

test "other columns can share a name, and a heading is trimmed like a cell" {
  text = each("note,Note,{header}x,y,1.0,epoxy,full,1,0\n", "\u{a0}{header}1.0,epoxy,full,1,0\n")
  expect refusal(text) == "accepted"
}

test "the column of robots is matched like the others, and only if it's named" {
  text = " Unit ,{header} R7\u{a0},1.0,epoxy,full,1,0\n,1.1,,,0,0\n"
  expect read(text, each("unit", " UNIT\u{a0}")).map(trial => trial.robot) == ["R7", ""]
  expect read(text).map(trial => trial.robot) == ["", ""]
  expect refusal(text, "Robot") == "line 1: there's no column named robot"
  expect read("unit,{text}", "unit") fails BadLine { line: 1, problem: :not_csv(:duplicate_column) }
}

test "a robot's name follows the rules for floors" {
  for (row, reason) in [
    (" ,1.0,epoxy,full,1,0", "the unit is blank"),
    ("R\0x,1.0,,,0,0", "the unit has a control character"),
  ] {
    expect refusal("unit,{header}{row}\n", "unit") == "line 2: {reason}"
    expect refusal("unit,{header}{row}\n") == "accepted"
  }
}

test can_name_robot_column {
  "robot"     => true
  "floors"    => true
  ""          => false
  " \u{a0}"   => false
  "build"     => false
  "Floor"     => false
  " payload " => false
  "HOURS"     => false
  "faults"    => false
}

// These need quoting, or differ only in ways that mustn't be smoothed over.
table Name | text: Str {
  plain    | "300kg"
  spaced   | "300 kg"
  capitals | "300KG"
  comma    | "30,5"
  quote    | `6" ramp`
  accent   | "béton"
  comment  | "#1"
}

data Row { build: Name, floor: Name, payload: Name, millionths_of_hours: u32, faults: u16 }

fn Row.trial(self) -> Trial {
  Trial {
    build: @build.text,
    condition: Condition { floor: @floor.text, payload: @payload.text },
    tally: Tally {
      hours: Hours.units(Int(@millionths_of_hours)),
      faults: if @millionths_of_hours == 0 { 0 } else { @faults },
    },
  }
}

fn csv_line(trial: Trial) -> Text {
  var writer = csv.Writer.for_programs(',')
  (place, counts) = (trial.condition, trial.tally)
  writer.write_row([
    trial.build,
    " {place.floor} ",
    place.payload,
    "{counts.hours}",
    "{counts.faults}",
  ])
  writer.take_text()
}

test "every row is read exactly, in order, and repeats are kept" (rows: List<Row>) {
  trials = rows.map(row => row.trial())
  lines = trials.map(csv_line).join("")
  expect read("{header}{lines}\n{lines.trim_end()}") == trials + trials
}

test "a bad row is named wherever it is" (before: List<Row>, after: List<Row>) {
  lines = before.map(row => csv_line(row.trial()))
    + ["\n", "1,a,b,0.0000015,0\n"]
    + after.map(row => csv_line(row.trial()))

  // The header and the blank line count too.
  expect read(header + lines.join("")) fails BadLine { line: before.size + 3, problem: :bad_hours }
}

table Padding | text: Str {
  nothing     | ""
  space       | " "
  no_break    | "\u{a0}"
}

test "other columns, and the order and padding of headings, change nothing" (
  row: Row,
  others: List<Name?>,
  padding: Padding,
  seed: u64,
) {
  [headings, cells] = csv.rows(header + csv_line(row.trial()), ',') else panic("there are two")
  var columns = List.filled_by(headings.size, at => (headings[at], cells[at]))
  for other in others { columns.push((other?.text else "", "7")) }
  var rng = random.new(seed)
  rng.shuffle(edit columns)

  var writer = csv.Writer.for_programs(',')
  writer.write_row(columns.map(((heading, _)) => "{padding.text}{heading}{padding.text}"))
  writer.write_row(columns.map(((_, value)) => value))
  expect read(writer.take_text()) == [row.trial()]
}

const ditto_reason = "a quote isn't closed on its line, and a lone quote may be a ditto mark"

test "wherever ditto marks are typed, each row is read, or the first marked line is named" {
  var rng = random.new(1), accepted = 0
  for _ in 0..3000 {
    var lines = List<Text>()
    for at in 0..5 {
      plain = if at == 0 { "a,build,floor,b,payload,hours,faults,c" } else { "x,1,e,x,full,1,0,x" }
      lines.push(
        plain.split(',')
          .map(value => {
            spaces = ["", "", "", " ", "\t\u{a0}"][rng.below(5)]
            if rng.chance(0.06) { "\"{spaces}" } else { "{value}" }
          })
          .join(",")
      )
    }

    ending = ["\n", "\r\n"][rng.below(2)]
    rows = read(lines.join(ending) + ending.repeat(rng.below(2))) catch e {
      expect lines.find_where(line => line.has('"')) == e.line - 1
      continue
    }

    expect rows.size == lines.size - 1
    accepted += 1
  }

  expect accepted > 0
}

table NotePiece | text: Str {
  word          | "wet"
  space         | " "
  no_break      | "\u{a0}"
  comma         | ","
  quote         | "\""
  lf            | "\n"
  cr            | "\r"
}

test "a quoted note is refused just when it has a line break, and begins with one or a comma" {
  pieces = List.filled_by(each(0..5), _ => each(NotePiece.all))
  note = pieces.map(piece => piece.text).join("").replace("\"", "\"\"")
  is_refused = pieces.any(piece => piece is :lf | :cr)
    and pieces.first_where(piece => piece is not :space | :no_break) is some(:comma | :lf | :cr)

  // The note is on line 6, in a row that begins on line 5.
  rows = "\"a\nb\",,1,e,full,1,0\n\n\"a,\"\"\n\",\"{note}\",1,e,full,1,0\n"
  expect refusal("a,b,{header}{rows}")
    == if is_refused { "line 5: {ditto_reason}" } else { "accepted" }
  expect refusal("\u{feff}\"{note}\",{header}")
    == if is_refused { "line 1: {ditto_reason}" } else { "accepted" }
}

test "a ditto mark is named before what it causes, but after an earlier problem" {
  (ditto, quoted) = ("1,e,full,1,0,\"\n", "1,e,full,1,0,\"wet, cold\"\n")
  top = "build,floor,payload,hours,faults,note\n"
  expect refusal("{top}{ditto}{each("", quoted)}") == "line 2: {ditto_reason}"
  expect refusal("{top},e,full,1,0,\n{ditto}{ditto}") == "line 2: the build is blank"
  expect read("{top}1,e,full,1,0,6\"\n{ditto}") fails BadLine {
    line: 2,
    problem: :not_csv(:bare_quote),
  }
}
