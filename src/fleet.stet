// Keeps each robot's driving by group, to compare it with its peers'.
import ./odds { Comparison }
import ./series { Run }
import ./tally { Tally }
import ./trials { Condition }

data Group { build: Size, condition: Condition }

fn group_of(run: Run) -> Group { Group { build: run.build, condition: run.condition } }

pub type Fleet {
  groups: Map<Group, Tally>,
  robots: Map<Text, Map<Size, Tally>>,  // by position in `groups`, which is quick to look up
}

pub fn Fleet.new() -> Fleet { Fleet { groups: Map(), robots: Map() } }

pub fn Fleet.names(self) -> List<Text> { @robots.keys() }

pub fn Fleet.add(edit self, run: Run) {
  require run.tally.is_driven()

  at = @groups.position_or_insert(group_of(run), tally.nothing)
  @groups.value_at(at) = @groups.value_at(at).plus(run.tally)
  edit driving = @robots.get_or_insert(run.robot, Map())
  driving[at] = (driving.get(at) else tally.nothing).plus(run.tally)
}

pub fn Fleet.remove(edit self, robot: Str) {
  driving = @robots.swap_remove(robot) else panic("it's in the fleet")
  for at, own in driving { @groups.value_at(at) = @groups.value_at(at).minus(own) }
}

// Returns a comparison for each group that the robot shares.
pub fn Fleet.comparisons(self, robot: Str) -> List<Comparison> {
  var shared = List<Comparison>()
  for at, own in @robots[robot] {
    peers = @groups.value_at(at).minus(own)
    if peers.is_driven() { shared.push(Comparison { own, peers }) }
  }

  shared
}
