import ./samples { run_by }
import ./series { Run }

fn caution_for(runs: [Run]) -> Text? {
  finding = Finding(runs, 2)
  expect finding.narrowest is not none
  robot_behind_suspects(finding)
}

test "there's a caution if one robot did all of the driving" {
  expect caution_for([run_by("A", 0, 100, 2), run_by("A", 1, 100, 40)]) == "A"
}

test "there's no caution if another robot shows the rise too" {
  expect caution_for([run_by("C", 0, 100, 2), run_by("A", 1, 100, 40), run_by("B", 1, 100, 39)])
    is none
}

test "a robot's rows are added up, and a tie goes to the first name" {
  runs = [
    run_by("R10", 0, 100, 0),
    run_by("R9", 1, 100, 40),
    run_by("R10", 1, 50, 20),
    run_by("R10", 1, 50, 20),
  ]
  expect caution_for(runs) == "R10"
}

test "faults before the split, or that are left out, don't choose the robot" {
  runs = [
    run_by("A", 0, 5000, 100),
    run_by("A", 1, 50, 1),
    run_by("A", 1, 100, 900, :steel_full),
    run_by("B", 1, 100, 40),
  ]
  expect caution_for(runs) == "B"
}
