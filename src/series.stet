// Sorts trials into a series for each condition, and splits each series between its builds.
// Builds are known here by their positions, and the oldest is 0.
import ./tally { Tally }
import ./trials { Condition }

pub data Run { build: Size, condition: Condition, tally: Tally, robot: Text = "" }

// A series cut between two builds that were driven in it, with none driven between them. It stands
// for a change at any build after `older`, up to and including `newer`.
pub data Split { older: Size, newer: Size, before: Tally, after: Tally }

pub fn Split.covers(self, build: Int) -> Bool { @older < build <= @newer }

// All the driving that was done under one condition.
pub type Series {
  pub readonly condition: Condition,
  pub readonly runs: List<Run>,
  pub readonly total: Tally,
  pub readonly splits: List<Split>,
}
  // **Like conditions.** No run is from another floor or payload.
  claim every run in @runs { run.condition == @condition }
  // **No driving, no evidence.** A split has driving time on both sides.
  claim @total.hours > 0
  claim every run in @runs { run.tally.hours > 0 }
  claim every split in @splits { split.before.hours > 0 and split.after.hours > 0 }
  // **Exact sums.** A split's sides add up to the total of the runs.
  claim is_total(@total, @runs)
  claim every split in @splits { adds_up(split, @total) }
  claim every split in @splits { divides(split, @runs) }
  // **No split is missed.** There's just one wherever a build has driving before it and from it on.
  claim every build: Int { has_one_split_if_due(@splits, @runs, build) }

pub spec fn has_both_sides(runs: [Run], build: Int) -> Bool {
  runs.any(run => run.build < build) and runs.any(run => run.build >= build)
}

spec fn has_one_split_if_due(splits: [Split], runs: [Run], build: Int) -> Bool {
  splits.count(split => split.older < build <= split.newer)
    == if has_both_sides(runs, build) { 1 } else { 0 }
}

pub spec fn is_total(total: Tally, runs: [Run]) -> Bool {
  total.hours.units == runs.sum(run => run.tally.hours.units)
    and total.faults == runs.sum(run => run.tally.faults)
}

spec fn adds_up(split: Split, total: Tally) -> Bool {
  split.before.hours.units + split.after.hours.units == total.hours.units
    and split.before.faults + split.after.faults == total.faults
}

// Every run is on its own side of the split.
spec fn divides(split: Split, runs: [Run]) -> Bool {
  split.older < split.newer
    and runs.all(run => run.build <= split.older or run.build >= split.newer)
    and is_total(split.before, runs.filter(run => run.build <= split.older))
}

proof fn older_runs_come_first(runs: [Run], count: Int, older: Int) {
  require 0 <= count <= runs.size
  require every at in 0..runs.size { (runs[at].build <= older) == (at < count) }
  claim runs.filter(run => run.build <= older) == runs[..count]

  if runs.size > 0 {
    older_runs_come_first(runs[..runs.size - 1], min(count, runs.size - 1), older)
  }
}

pub fn total_of(runs: [Run]) -> Tally {
  claim is_total(result, runs)

  var total = tally.nothing
  for run in runs { total = total.plus(run.tally) }
  total
}

fn Series.new(condition: Condition, take runs: List<Run>) -> Series {
  proved require not runs.is_empty()
  proved require every run in runs { run.condition == condition and run.tally.hours > 0 }
  claim result.condition == condition and is_permutation(result.runs, old runs)
  claim is_total(result.total, old runs)

  runs.sort_by_int(run => run.build)
  total = total_of(runs)
  var splits = List<Split>(), before = tally.nothing
  for at, run in runs {
    invariant is_total(before, runs[..at]) and (at == 0 or before.hours > 0)
    invariant every split in splits { split.before.hours > 0 and split.after.hours > 0 }
    invariant every split in splits { adds_up(split, total) }
    invariant every split in splits { divides(split, runs) }
    invariant every build: Int {
      splits.count(split => split.older < build <= split.newer)
        == if at > 0 and runs[0].build < build <= runs[at - 1].build { 1 } else { 0 }
    }

    if at > 0 and runs[at - 1].build < run.build {
      spec older = runs[at - 1].build
      proof older_runs_come_first(runs, at, older)

      after = total.minus(before)
      splits.push(Split { older: runs[at - 1].build, newer: run.build, before, after })
    }

    before = before.plus(run.tally)
  }

  Series { condition, runs, total, splits }
}

// The totals of the series add up to that of the runs.
pub spec fn hold_all_of(all: [Series], runs: [Run]) -> Bool {
  all.sum(series => series.total.hours.units) == runs.sum(run => run.tally.hours.units)
    and all.sum(series => series.total.faults) == runs.sum(run => run.tally.faults)
}

// Leaves out the runs that have no driving time. The series are in order of floor and payload.
pub fn by_condition(runs: [Run]) -> List<Series> {
  // Each run with driving time is counted once, in the one series for its condition.
  claim every run in runs {
    if run.tally.hours > 0 { result.any(series => series.condition == run.condition) }
  }

  claim every series in result {
    result.count(other => other.condition == series.condition) == 1
  }

  claim every series in result {
    is_permutation(series.runs, driven_under(runs, series.condition))
  }

  claim every series in result {
    every run in series.runs { runs.has(run) }
  }

  claim hold_all_of(result, runs)

  driven = runs.filter(run => run.tally.is_driven())
  groups = driven.group_by(run => run.condition)
  proof sum_by_groups(driven, run => run.condition, groups, run => run.tally.hours.units)
  proof sum_by_groups(driven, run => run.condition, groups, run => run.tally.faults)
  prove driven.sum(run => run.tally.hours.units) == runs.sum(run => run.tally.hours.units)
  prove driven.sum(run => run.tally.faults) == runs.sum(run => run.tally.faults)

  var all = List<Series>()
  spec entries = groups.entry_list()
  for condition, group in take groups {
    invariant every at, series in all { at < entries.size and series.condition == entries[at].key }
    invariant every series in all { all.count(other => other.condition == series.condition) == 1 }
    invariant all.size <= entries.size
    invariant all.sum(series => series.total.hours.units)
      == entries[..all.size].sum(entry => entry.value.sum(run => run.tally.hours.units))
    invariant all.sum(series => series.total.faults)
      == entries[..all.size].sum(entry => entry.value.sum(run => run.tally.faults))

    all.push(Series(condition, group))
  }

  all.sort_by(series => (series.condition.floor[..], series.condition.payload[..]))
  all
}

// Returns none unless this series has driving time both before `build` and from it on.
pub fn Series.split_at(self, build: Int) -> Split? {
  claim (result is not none) == has_both_sides(@runs, build)
  claim if result is some(split) {
    is_total(split.before, @runs.filter(run => run.build < build))
      and is_total(split.after, @runs.filter(run => run.build >= build))
  }

  proof filter_sum(@runs, run => run.build < build, run => run.tally.hours.units)
  proof filter_sum(@runs, run => run.build < build, run => run.tally.faults)
  prove @runs.filter(run => not (run.build < build)) == @runs.filter(run => run.build >= build)

  @splits.first_where(split => split.covers(build))
}

// Runs of just one build, or with no faults, can't show where a fault became more common.
pub spec fn can_show_a_rise(runs: [Run]) -> Bool {
  runs.any(run => runs.any(other => other.build != run.build))
    and runs.any(run => run.tally.faults > 0)
}

// The runs that have driving time under this condition.
pub spec fn driven_under(runs: [Run], condition: Condition) -> List<Run> {
  runs.filter(run => run.tally.hours > 0).filter(run => run.condition == condition)
}

pub fn Series.has_evidence(self) -> Bool {
  claim result == can_show_a_rise(@runs)

  prove every run in @runs {
    if run.build != @runs[0].build { not @splits.is_empty() }
  } by {
    prove has_one_split_if_due(@splits, @runs, max(run.build, @runs[0].build))
  }

  not @splits.is_empty() and @total.faults > 0
}

pub proof fn filters_combine(
  runs: [Run],
  first: fn(Run) -> Bool,
  second: fn(Run) -> Bool,
  both: fn(Run) -> Bool,
) {
  require every run in runs { both(run) == (first(run) and second(run)) }
  claim runs.filter(first).filter(second) == runs.filter(both)

  if runs.size > 0 { filters_combine(runs[..runs.size - 1], first, second, both) }
}
