// Finds the robots that have far more faults than their peers, and sets their driving aside.
//
// A group is one build, floor and payload, and a robot's peers are the others that drove in it.
import ./fleet { Fleet }
import ./odds { Comparison }
import ./series { Run }
import ./tally { Tally }

// Each robot is another chance of a false alarm, so the bar for the odds rises with their number.
const bar_per_robot = 20

pub data BadRobot {
  name: Text,
  total: Tally,              // in the whole file
  shared: List<Comparison>,  // the groups that it shared, in the round that found it
}

pub data Screening {
  bad: List<BadRobot> = [],  // most faults first, and then by name
  builds_driven_by_bad: Set<Size> = Set(),
  kept: List<Run>,  // the other robots' runs
}

// Returns each bad robot's comparisons, in the round that found it. Some robot is always left,
// since the odds of all of a group's robots multiply to at most 1.
fn find_bad(runs: [Run]) -> Map<Text, List<Comparison>> {
  var rest = Fleet(), bad = Map<Text, List<Comparison>>()
  for run in runs {
    if run.tally.is_driven() { rest.add(run) }
  }

  bar = bar_per_robot * rest.names().size
  loop {
    found = rest.names().filter(name => odds.reach(rest.comparisons(name), bar))
    if found.is_empty() { return bad }

    for name in found { bad[name] = rest.comparisons(name) }
    for name in found { rest.remove(name) }
  }
}

pub fn Screening.new(take runs: List<Run>) -> Screening {
  found = find_bad(runs)
  set_aside = runs.filter(run => found.has(run.robot))
  runs.retain(run => not found.has(run.robot))

  by_robot = set_aside.group_by(run => run.robot)
  var bad =
    by_robot.map((name, own) => BadRobot { name, total: series.total_of(own), shared: found[name] })
  bad.sort_by(robot => (-robot.total.faults, robot.name[..]))
  builds = set_aside.filter(run => run.tally.is_driven()).map(run => run.build)
  Screening { bad, builds_driven_by_bad: Set.of(builds), kept: runs }
}
