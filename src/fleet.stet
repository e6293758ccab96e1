// Keeps each robot's driving by group, to compare it with its peers'.
import ./odds { Comparison }
import ./series { Run }
import ./tally { Tally }
import ./trials { Condition }

data Group { build: Size, condition: Condition }

fn group_of(run: Run) -> Group { Group { build: run.build, condition: run.condition } }

pub type Fleet {
  groups: Map<Group, Tally>,
  robots: Map<Text, Map<Size, Tally>>,  // by position in `groups`, which is quick to look up
  pub readonly runs: ProofOnly<List<Run>>,
}
  claim every run in @runs { @groups.has(group_of(run)) and @robots.has(run.robot) }
  claim every at in 0..@groups.size {
    series.is_total(@groups.value_at(at), group_runs(@runs, @groups.key_at(at)))
  }
  claim every _, driving in @robots {
    every at, _ in driving { at < @groups.size }
  }
  claim every robot, driving in @robots {
    every at in 0..@groups.size {
      series.is_total(driving_in(driving, at), own_runs(@runs, @groups.key_at(at), robot))
    }
  }

spec fn driving_in(driving: Map<Size, Tally>, at: Size) -> Tally {
  driving.get(at) else tally.nothing
}

spec fn is_in(run: Run, group: Group) -> Bool {
  run.build == group.build and run.condition == group.condition
}

spec fn group_runs(runs: [Run], group: Group) -> List<Run> { runs.filter(run => is_in(run, group)) }

spec fn own_runs(runs: [Run], group: Group, robot: Str) -> List<Run> {
  group_runs(runs, group).filter(run => run.robot == robot)
}

spec fn peer_runs(runs: [Run], group: Group, robot: Str) -> List<Run> {
  group_runs(runs, group).filter(run => run.robot != robot)
}

spec fn compares(one: Comparison, runs: [Run], group: Group, robot: Str) -> Bool {
  series.is_total(one.own, own_runs(runs, group, robot))
    and series.is_total(one.peers, peer_runs(runs, group, robot))
}

spec fn shares(runs: [Run], group: Group, robot: Str) -> Bool {
  own_runs(runs, group, robot).sum(run => run.tally.hours.units) > 0
    and peer_runs(runs, group, robot).sum(run => run.tally.hours.units) > 0
}

pub fn Fleet.new() -> Fleet {
  claim result.runs == []

  Fleet { groups: Map(), robots: Map(), runs: proof_only([]) }
}

pub fn Fleet.names(self) -> List<Text> { @robots.keys() }

pub fn Fleet.add(edit self, run: Run) {
  require run.tally.is_driven()
  claim @runs == old @runs + [run]

  at = @groups.position_or_insert(group_of(run), tally.nothing)
  @groups.value_at(at) = @groups.value_at(at).plus(run.tally)
  edit driving = @robots.get_or_insert(run.robot, Map())
  driving[at] = (driving.get(at) else tally.nothing).plus(run.tally)
  prove every other in 0..@groups.size {
    series.is_total(@groups.value_at(other), group_runs(@runs + [run], @groups.key_at(other)))
  } by {
    prove (other == at) == is_in(run, @groups.key_at(other))
    prove if other >= (old @groups).size { group_runs(@runs, @groups.key_at(other)) == [] }
    cases other == at
  }

  prove every name, own in @robots {
    every other in 0..@groups.size {
      series.is_total(driving_in(own, other), own_runs(@runs + [run], @groups.key_at(other), name))
    }
  } by {
    spec group = @groups.key_at(other)
    spec before = if (old @robots).get(name) is some(known) {
      driving_in(known, other)
    } else {
      tally.nothing
    }

    prove (other == at) == is_in(run, group)
    prove if other >= (old @groups).size or not (old @robots).has(name) {
      own_runs(@runs, group, name) == []
    } by {
      prove if other >= (old @groups).size { not (old @groups).has(group) }
      prove every each in @runs { not (is_in(each, group) and each.robot == name) }
      filter_none(group_runs(@runs, group), each => each.robot == name)
    }

    run_joins_its_own(@runs, run, group, name, before, driving_in(own, other))
  }

  @runs = proof_only(@runs + [run])
}

pub fn Fleet.remove(edit self, robot: Str) {
  claim @runs == (old @runs).filter(run => run.robot != robot)

  driving = @robots.swap_remove(robot) else panic("it's in the fleet")
  spec before = @groups
  for at, own in driving {
    invariant @groups.keys() == before.keys()
    invariant every other in 0..@groups.size {
      is_sum(
        before.value_at(other),
        @groups.value_at(other),
        if _rest.has(other) { tally.nothing } else { driving_in(driving, other) },
      )
    }

    @groups.value_at(at) = @groups.value_at(at).minus(own)
  }

  spec rest = @runs.filter(run => run.robot != robot)
  prove every at in 0..@groups.size {
    series.is_total(@groups.value_at(at), group_runs(rest, @groups.key_at(at)))
  } by {
    prove @groups.key_at(at) == before.key_at(at)
    peers_have_the_rest(
      @runs,
      before.key_at(at),
      robot,
      before.value_at(at),
      driving_in(driving, at),
      @groups.value_at(at),
    )
  }

  prove every name, _ in @robots {
    every group: Group { own_runs(rest, group, name) == own_runs(@runs, group, name) }
  } by {
    removal_leaves_the_others(@runs, group, robot, name)
  }

  @runs = proof_only(@runs.filter(run => run.robot != robot))
}

// Returns a comparison for each group that the robot shares.
pub fn Fleet.comparisons(self, robot: Str) -> List<Comparison> {
  // **Like with like.** Each is of the robot's driving in one group, and the others' in that group.
  claim every one in result {
    any at in 0..@groups.size { compares(one, @runs, @groups.key_at(at), robot) }
  }

  // No group that it shares is missed.
  claim every at in 0..@groups.size {
    if shares(@runs, @groups.key_at(at), robot) {
      any one in result { compares(one, @runs, @groups.key_at(at), robot) }
    }
  }

  var shared = List<Comparison>()
  driving = @robots[robot]
  for at, own in driving {
    invariant every one in shared {
      any done in 0..@groups.size { compares(one, @runs, @groups.key_at(done), robot) }
    }

    invariant every done in 0..@groups.size {
      if not _rest.has(done) and shares(@runs, @groups.key_at(done), robot) {
        any one in shared { compares(one, @runs, @groups.key_at(done), robot) }
      }
    }

    peers = @groups.value_at(at).minus(own)
    proof peers_have_the_rest(@runs, @groups.key_at(at), robot, @groups.value_at(at), own, peers)
    if peers.is_driven() { shared.push(Comparison { own, peers }) }
  }

  shared
}

spec fn is_sum(whole: Tally, a: Tally, b: Tally) -> Bool {
  whole.hours.units == a.hours.units + b.hours.units and whole.faults == a.faults + b.faults
}

proof fn peers_have_the_rest(
  runs: [Run],
  group: Group,
  robot: Str,
  whole: Tally,
  own: Tally,
  peers: Tally,
) {
  require series.is_total(whole, group_runs(runs, group))
  require series.is_total(own, own_runs(runs, group, robot))
  require is_sum(whole, peers, own)
  claim series.is_total(peers, peer_runs(runs, group, robot))
  claim peer_runs(runs, group, robot)
      == group_runs(runs.filter(run => run.robot != robot), group) by {
    series.filters_combine(
      runs,
      run => is_in(run, group),
      run => run.robot != robot,
      run => is_in(run, group) and run.robot != robot,
    )
    series.filters_combine(
      runs,
      run => run.robot != robot,
      run => is_in(run, group),
      run => is_in(run, group) and run.robot != robot,
    )
  }

  filter_sum(group_runs(runs, group), run => run.robot == robot, run => run.tally.hours.units)
  filter_sum(group_runs(runs, group), run => run.robot == robot, run => run.tally.faults)
}

proof fn run_joins_its_own(
  runs: [Run],
  run: Run,
  group: Group,
  robot: Str,
  before: Tally,
  after: Tally,
) {
  require series.is_total(before, own_runs(runs, group, robot))
  require if run.robot == robot and is_in(run, group) {
    is_sum(after, before, run.tally)
  } else {
    after == before
  }

  claim series.is_total(after, own_runs(runs + [run], group, robot))

  prove own_runs(runs + [run], group, robot)
    == own_runs(runs, group, robot)
      + if run.robot == robot and is_in(run, group) { [run] } else { [] }
}

proof fn removal_leaves_the_others(runs: [Run], group: Group, removed: Str, other: Str) {
  require removed != other
  claim own_runs(runs.filter(run => run.robot != removed), group, other)
    == own_runs(runs, group, other)
}
