// Checks whole reports on generated files against the rows that they came from.
import random
import server/scenarios
import ./command { with_tool }
import ./plain_report {
  expect_report, named_suspects, plain_robot_report, printed_parts, since_option,
}
import ./plain_robots
import ./samples { FewSamples, Sample, build_count, names, runs_of, uneven_rises }
import ./series { Run }

test "the printed report agrees with the file's rows" (samples: FewSamples) with scenarios {
  runs = runs_of(samples)
  if runs.all(run => run.tally.hours == 0) { return }
  with_tool(() => expect_report(runs))
}

// Generated samples seldom have several falls, so this starts from a rate that keeps halving.
test "the printed report agrees with the rows of a file with falls" (
  halvings: [Bool; build_count],
  extra: [Sample; 2],
) with scenarios {
  falling = List.filled_by(build_count, at => {
    samples.run(at, :epoxy_full, 100, 3200 >> halvings[..at].count(halves => halves))
  })

  with_tool(() => expect_report(falling + runs_of(extra[..each(0, 1, 2)])))
}

fn is_driven_from(runs: [Run], start: Size) -> Bool {
  runs.any(run => run.build >= start and run.tally.hours > 0)
}

type LaterStart = Int where 1 <= it < build_count - 1

test "the printed report from a later start agrees with the file's rows" (
  samples: FewSamples,
  start: LaterStart,
) with scenarios {
  runs = runs_of(samples)
  if not is_driven_from(runs, start) { return }
  with_tool(() => expect_report(runs, start))
}

test "the report on a fleet is that of the file without its bad robots' driving" with scenarios {
  var rng = random.new(4), cautions_with_cuts = 0, emptied_with_cuts = 0
  with_tool(() => {
    for _ in 0..150 {
      runs = samples.fleet_history(edit rng)
      report = printed_parts(runs, "--robot-column robot")
      expect report == plain_robot_report(runs)
      if report[0].any(line => line.starts_with("Cut before")) {
        cautions_with_cuts += report[0].count(line => line.starts_with("Caution"))
        emptied_with_cuts += report[1].count(line => line.ends_with("only by bad robots"))
      }
    }
  })

  expect cautions_with_cuts > 0 and emptied_with_cuts > 0
}

test "from a later start, a fleet has the whole file's bad robots and its own caution"
    with scenarios {
  var rng = random.new(5), cautions = 0, cuts = 0, bad_before_start = 0
  with_tool(() => {
    for _ in 0..100 {
      (runs, start) = (samples.fleet_history(edit rng), rng.between(1, build_count - 2))
      bad = plain_robots.bad_robots(runs).map(robot => robot.name)
      if not is_driven_from(plain_robots.zeroed(runs, bad), start) { continue }

      report = printed_parts(runs, "--robot-column robot {since_option(start)}")
      expect report == plain_robot_report(runs, start)
      cautions += report[0].count(line => line.starts_with("Caution"))
      cuts += report[0].count(line => line.starts_with("Cut before"))
      bad_before_start += runs.count(
        run => run.build < start and run.tally.faults > 0 and bad.has(run.robot)
      )
    }
  })

  expect cautions > 0 and cuts > 0 and bad_before_start > 0
}

fn has_a_rise(runs: [Run]) -> Bool {
  runs.any(older => runs.any(newer => {
    older.condition == newer.condition
      and older.build < newer.build
      and older.tally.faults * newer.tally.hours.units
        < newer.tally.faults * older.tally.hours.units
  }))
}

test "wherever rates rise, one of them rose among the suspects" with scenarios {
  var rng = random.new(6), named = 0, wrong = 0
  with_tool(() => {
    for _ in 0..400 {
      runs = uneven_rises(edit rng)
      if not is_driven_from(runs, 0) { continue }

      (first, last) = named_suspects(printed_parts(runs)[0][0], names) else continue
      named += 1
      if not has_a_rise(runs.filter(run => first - 1 <= run.build <= last)) { wrong += 1 }
    }
  })

  expect named >= 300
  expect wrong == 0
}

test "the printed report agrees with the rows of a file with uneven rises" with scenarios {
  var rng = random.new(7)
  with_tool(() => {
    for _ in 0..200 {
      (runs, start) = (uneven_rises(edit rng), rng.below(2))
      if is_driven_from(runs, start) { expect_report(runs, start) }
    }
  })
}
