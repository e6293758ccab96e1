const header = "build,floor,payload,hours,faults\n"

fn refusal(text: Str) -> Text {
  _ = read(text) catch e { return e.message() }
  "accepted"
}

test "columns are found by name, and others are ignored" {
  text =
    "\u{feff}Faults,robot, Hours ,payload,floor,build\r\n3,r7, 1.25 ,\"30,5 kg\",epoxy ,1.0\r\n"
  expect read(text) == [
    Trial {
      build: "1.0",
      condition: Condition { floor: "epoxy", payload: "30,5 kg" },
      tally: Tally { hours: 1.25, faults: 3 },
    },
  ]
}

test "a build that wasn't driven needs no condition" {
  expect read("{header}1.0,,,0,0\n").map(trial => trial.tally) == [tally.nothing]
}

test "a row that can't be used is named" {
  for (row, problem) in [
    (" ,epoxy,full,1,0", Problem.blank(:build)),
    ("1.1,,full,1,0", :blank(:floor)),
    ("1.1,epoxy,,1,0", :blank(:payload)),
    ("1.1\0x,epoxy,full,1,0", :unprintable(:build)),
    ("1.1,\"ep\noxy\",full,1,0", :unprintable(:floor)),
    ("1.1,epoxy,full,,0", :bad_hours),
    ("1.1,epoxy,full,-1,0", :bad_hours),
    ("1.1,epoxy,full,NaN,0", :bad_hours),
    ("1.1,epoxy,full,0.0000001,0", :bad_hours),
    ("1.1,epoxy,full,1,", :bad_faults),
    ("1.1,epoxy,full,1,-1", :bad_faults),
    ("1.1,epoxy,full,1,0.5", :bad_faults),
    ("1.1,epoxy,full,0,2", :faults_without_hours),
    ("1.1,epoxy,full,9223372036854,0", :too_large),
    ("1.1,epoxy,full,1,9223372036854775807", :too_large),
    ("1.1,epoxy,full,1", :not_csv(:wrong_cell_count)),
  ] {
    expect refusal("{header}1.0,epoxy,full,1,1\n{row}\n") == BadLine { line: 3, problem }.message()
  }
}

test "the header has each column once" {
  expect refusal("") == "line 1: there's no column named build"
  expect refusal("build,floor,hours,faults\n") == "line 1: there's no column named payload"
  expect read("Hours,{header}") fails BadLine { line: 1, problem: :not_csv(:duplicate_column) }
}
