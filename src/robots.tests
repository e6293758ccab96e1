import random
import ./plain_robots
import ./samples { Sample, drive, fleet_history, robot_names, run_by }
import ./stretches { Division }
import ./tally { Hours }

fn bad_names(runs: [Run]) -> List<Text> { Screening(runs).bad.map(robot => robot.name) }

test "the bad robots, and what's kept, match a plain model's" {
  var rng = random.new(1), most_rounds = 0
  for _ in 0..200 {
    runs = fleet_history(edit rng)
    (screening, expected) = (Screening(runs), plain_robots.bad_robots(runs))
    names = expected.map(robot => robot.name)
    expect screening.bad.map(robot => robot.name) == names
    expect screening.kept == runs.filter(run => not names.has(run.robot))
    for at, robot in screening.bad {
      expect robot.total == series.total_of(plain_robots.runs_by(runs, robot.name))
      expect robot.shared.sum(one => one.own.faults) == expected[at].shared_faults
      expect odds.expected_tenths(robot.shared).to_int() == expected[at].expected_tenths
      most_rounds = max(most_rounds, expected[at].round)
    }
  }

  expect most_rounds >= 3
}

test "a hard floor, payload or build never makes a robot bad" (drawn: List<(Sample, u8)>) {
  runs = drawn.map(((sample, robot)) => {
    name = robot_names[Int(robot) % robot_names.size]
    Run { ..sample.steady_run(10.pow(sample.build)), robot: name }
  })

  expect bad_names(runs).is_empty()
}

test "the bar counts each robot with driving time, and stays the same in later rounds" {
  // A's odds are 59.5.
  pair: List<Run> = [run_by("A", 0, 100, 8), run_by("B", 0, 100, 0)]
  expect bad_names(pair + [run_by("C", 0, 0, 0)]) == ["A"]
  expect bad_names(pair + [run_by("C", 1, 1, 0)]).is_empty()
  expect bad_names(pair + [run_by("C", 0, 100, 900)]) == ["C"]
}

test "robots that reach the bar in one round go together, even if each was the other's peer" {
  runs = [
    run_by("R9", 0, 1, 9),
    run_by("R10", 0, 100, 0),
    run_by("R9", 1, 100, 0),
    run_by("R10", 1, 1, 9),
    run_by("R9", 2, 1, 9),
    run_by("R10", 3, 1, 9),
    run_by("C", 2, 100, 0),
    run_by("C", 3, 100, 0),
  ]
  bad = Screening(runs).bad
  expect bad.map(robot => (robot.name, Int(robot.shared.size))) == [("R10", 3), ("R9", 3)]
}

test "some robot is always left, even where logs can't tell the odds from the bar" {
  (long, many) = (Hours(4_000_000_000_000), 4_000_000_000_000_000_000)
  runs = [
    run_by("A", 0, 0.000001, many),
    run_by("B", 0, long, 0),
    run_by("B", 1, 0.000001, many),
    run_by("A", 1, long, 0),
  ]
  expect bad_names(runs).is_empty()
}

// Each of eight builds is driven by about a quarter of twenty robots, of which R0 may be worn.
fn simulated_fleet(edit rng: random.Rng, wear: F64, rise_at_4: F64) -> List<Run> {
  var runs = List<Run>()
  for build in 0..8 {
    for robot in 0..20 {
      if not rng.chance(0.25) { continue }
      per_hour = 0.05 * (if robot == 0 { wear } else { 1.0 })
        * if build >= 4 { rise_at_4 } else { 1.0 }
      runs.push(Run { ..drive(edit rng, build, :epoxy_full, 100, per_hour), robot: "R{robot}" })
    }
  }

  runs
}

test "a robot that's ten times as bad gets a build blamed in under 5% of histories" {
  var rng = random.new(2), blamed_unscreened = 0, blamed = 0
  for _ in 0..200 {
    runs = simulated_fleet(edit rng, 10.0, 1.0)
    if Division(runs, 8).verdict.suspects is not none { blamed_unscreened += 1 }
    if Division(Screening(runs).kept, 8).verdict.suspects is not none { blamed += 1 }
  }

  expect blamed_unscreened > 80 and blamed < 10
}

test "with like robots, under 5% of histories have a bad one, whether or not a build is bad" {
  var rng = random.new(3), accused = 0
  rise = each(1.0, 4.0)
  for _ in 0..200 {
    if not bad_names(simulated_fleet(edit rng, 1.0, rise)).is_empty() { accused += 1 }
  }

  expect accused < 10
}
