// Finds the robots that have far more faults than their peers, and sets their driving aside.
//
// A group is one build, floor and payload, and a robot's peers are the others that drove in it.
import ./odds { Comparison }
import ./series { Run }
import ./tally { Tally }
import ./trials { Condition }

// Each robot is another chance of a false alarm, so the bar for the odds rises with their number.
const bar_per_robot = 20

pub data BadRobot {
  name: Text,
  total: Tally,              // in the whole file
  shared: List<Comparison>,  // the groups that it shared, in the round that found it
}

pub data Screening {
  bad: List<BadRobot> = [],  // most faults first, and then by name
  builds_driven_by_bad: Set<Size> = Set(),
  kept: List<Run>,  // the other robots' runs
}

// A run whose group has a number, since a round has to look up each group again.
data Stint { robot: Text, group: Size, tally: Tally }

data Robot { name: Text, total: Tally, by_group: Map<Size, Tally> }

// Returns a stint for each run, and each group's total.
fn number_groups(runs: [Run]) -> (List<Stint>, List<Tally>) {
  var numbers = Map<(Size, Condition), Size>(), stints = List<Stint>(), totals = List<Tally>()
  for run in runs {
    group = numbers.get_or_insert((run.build, run.condition), totals.size)
    if group == totals.size { totals.push(tally.nothing) }
    totals[group] = totals[group].plus(run.tally)
    stints.push(Stint { robot: run.robot, group, tally: run.tally })
  }

  (stints, totals)
}

fn Robot.new(name: Str, stints: [Stint]) -> Robot {
  var total = tally.nothing, by_group = Map<Size, Tally>()
  for stint in stints {
    total = total.plus(stint.tally)
    by_group[stint.group] = (by_group.get(stint.group) else tally.nothing).plus(stint.tally)
  }

  Robot { name, total, by_group }
}

fn Robot.comparisons(self, group_totals: [Tally]) -> List<Comparison> {
  var found = List<Comparison>()
  for group, own in @by_group {
    peers = group_totals[group].minus(own)
    if peers.is_driven() { found.push(Comparison { own, peers }) }
  }

  found
}

// Some robot is always left, since the odds of all of a group's robots multiply to at most 1.
fn find_bad(runs: [Run]) -> List<BadRobot> {
  (stints, totals) = number_groups(runs.filter(run => run.tally.is_driven()))
  var group_totals = totals, bad = List<BadRobot>()
  var rest = stints.group_by(stint => stint.robot).map((name, own) => Robot(name, own))
  bar = bar_per_robot * rest.size
  loop {
    var found = List<Robot>(), cleared = List<Robot>()
    for robot in take rest {
      shared = robot.comparisons(group_totals)
      if odds.reach(shared, bar) {
        bad.push(BadRobot { name: robot.name, total: robot.total, shared })
        found.push(robot)
      } else {
        cleared.push(robot)
      }
    }

    if found.is_empty() { return bad }

    rest = cleared
    for robot in found {
      for group, own in robot.by_group { group_totals[group] = group_totals[group].minus(own) }
    }
  }
}

pub fn Screening.new(take runs: List<Run>) -> Screening {
  bad = find_bad(runs).sorted_by(robot => (-robot.total.faults, robot.name[..]))
  names = Set.of(bad.map(robot => robot.name))
  var builds_driven_by_bad = Set<Size>()
  for run in runs {
    if run.tally.is_driven() and names.has(run.robot) { builds_driven_by_bad.add(run.build) }
  }

  runs.retain(run => not names.has(run.robot))
  Screening { bad, kept: runs, builds_driven_by_bad }
}
