// Finds the robots that have far more faults than their peers, and sets their driving aside.
//
// A group is one build, floor and payload, and a robot's peers are the others that drove in it.
import ./fleet { Fleet }
import ./odds { Comparison }
import ./series { Run }
import ./tally { Tally }

// Each robot is another chance of a false alarm, so the bar for the odds rises with their number.
const bar_per_robot = 20

pub data BadRobot {
  name: Text,
  total: Tally,              // in the whole file
  shared: List<Comparison>,  // the groups that it shared, in the round that found it
}

pub data Screening {
  bad: List<BadRobot> = [],  // most faults first, and then by name
  builds_driven_by_bad: Set<Size> = Set(),
  kept: List<Run>,  // the other robots' runs
}

// Returns each bad robot's comparisons, in the round that found it. Some robot is always left,
// since the odds of all of a group's robots multiply to at most 1.
fn find_bad(runs: [Run]) -> Map<Text, List<Comparison>> {
  var rest = Fleet(), bad = Map<Text, List<Comparison>>()
  for at, run in runs {
    invariant rest.runs == runs[..at].filter(each => each.tally.hours > 0)

    if run.tally.is_driven() { rest.add(run) }
  }

  bar = bar_per_robot * rest.names().size
  loop {
    // A round is judged on all of the driving but that of the robots that earlier rounds found.
    invariant rest.runs == runs.filter(run => run.tally.hours > 0 and not bad.has(run.robot))

    found = rest.names().filter(name => odds.reach(rest.comparisons(name), bar))
    if found.is_empty() { return bad }

    for (name, shared) in found.map(each => (each, rest.comparisons(each))) {
      proof series.filters_combine(
        runs,
        run => run.tally.hours > 0 and not bad.has(run.robot),
        run => run.robot != name,
        run => run.tally.hours > 0 and not bad.has(run.robot) and run.robot != name,
      )
      rest.remove(name)
      bad[name] = shared
    }
  }
}

// Gives each robot that was found its total, and puts them in the report's order.
fn add_up(set_aside: [Run], found: Map<Text, List<Comparison>>) -> List<BadRobot> {
  claim every run in set_aside { result.any(robot => robot.name == run.robot) }
  claim every robot in result {
    found.has(robot.name)
      and series.is_total(robot.total, set_aside.filter(run => run.robot == robot.name))
  }

  claim result.sum(robot => robot.total.hours.units) == set_aside.sum(run => run.tally.hours.units)
  claim result.sum(robot => robot.total.faults) == set_aside.sum(run => run.tally.faults)

  by_robot = set_aside.group_by(run => run.robot)
  proof sum_by_groups(set_aside, run => run.robot, by_robot, run => run.tally.hours.units)
  proof sum_by_groups(set_aside, run => run.robot, by_robot, run => run.tally.faults)

  var bad = List<BadRobot>()
  for name, own in by_robot {
    invariant bad.size <= by_robot.size
    invariant bad.sum(robot => robot.total.hours.units)
      == by_robot.entry_list()[..bad.size].sum(each => each.value.sum(run => run.tally.hours.units))
    invariant bad.sum(robot => robot.total.faults)
      == by_robot.entry_list()[..bad.size].sum(each => each.value.sum(run => run.tally.faults))

    bad.push(BadRobot { name, total: series.total_of(own), shared: found[name] })
  }

  bad.sort_by(robot => (-robot.total.faults, robot.name[..]))
  bad
}

pub fn Screening.new(take runs: List<Run>) -> Screening {
  // **Everything is counted once.** A run is kept just when its robot isn't bad.
  claim result.kept
    == (old runs).filter(run => not result.bad.any(robot => robot.name == run.robot))
  claim every robot in result.bad {
    series.is_total(robot.total, (old runs).filter(run => run.robot == robot.name))
  }

  claim result.bad.sum(robot => robot.total.hours.units)
      + result.kept.sum(run => run.tally.hours.units)
    == (old runs).sum(run => run.tally.hours.units)
  claim result.bad.sum(robot => robot.total.faults) + result.kept.sum(run => run.tally.faults)
    == (old runs).sum(run => run.tally.faults)

  found = find_bad(runs)
  set_aside = runs.filter(run => found.has(run.robot))
  runs.retain(run => not found.has(run.robot))

  bad = add_up(set_aside, found)
  prove every robot in bad {
    set_aside.filter(run => run.robot == robot.name)
      == (old runs).filter(run => run.robot == robot.name)
  } by {
    series.filters_combine(
      old runs,
      run => found.has(run.robot),
      run => run.robot == robot.name,
      run => run.robot == robot.name,
    )
  }

  prove every run in old runs {
    found.has(run.robot) == bad.any(robot => robot.name == run.robot)
  }

  builds = set_aside.filter(run => run.tally.is_driven()).map(run => run.build)
  Screening { bad, builds_driven_by_bad: Set.of(builds), kept: runs }
}
