// Accounts for all of the driving at one split: each condition is either used or left out.
import ./series { Run, Series }
import ./tally { Tally }
import ./trials { Condition }

pub data Sides { before: Tally, after: Tally, total: Tally }

pub data Used { condition: Condition, sides: Sides }

pub type Side = before | after

// A condition that was driven on only one side of the split, so it has nothing to compare.
pub data LeftOut { condition: Condition, side: Side, total: Tally }

pub type Account {
  pub readonly used: List<Used>,
  pub readonly used_total: Sides,
  pub readonly left_out: List<LeftOut>,
}
  // **Exact sums.** Each row adds up across, and each column adds up to the total below it.
  claim every row in @used { adds_across(row.sides) }
  claim adds_across(@used_total)
  claim adds_down(@used_total, @used)

spec fn adds_across(sides: Sides) -> Bool {
  sides.before.hours.units + sides.after.hours.units == sides.total.hours.units
    and sides.before.faults + sides.after.faults == sides.total.faults
}

spec fn adds_down(sum: Sides, rows: [Used]) -> Bool {
  sum.before.hours.units == rows.sum(row => row.sides.before.hours.units)
    and sum.before.faults == rows.sum(row => row.sides.before.faults)
    and sum.after.hours.units == rows.sum(row => row.sides.after.hours.units)
    and sum.after.faults == rows.sum(row => row.sides.after.faults)
    and sum.total.hours.units == rows.sum(row => row.sides.total.hours.units)
    and sum.total.faults == rows.sum(row => row.sides.total.faults)
}

spec fn uses(row: Used, one: Series, build: Int) -> Bool {
  row.condition == one.condition
    and series.is_total(row.sides.before, one.runs.filter(run => run.build < build))
    and series.is_total(row.sides.after, one.runs.filter(run => run.build >= build))
}

spec fn leaves_out(line: LeftOut, one: Series, build: Int) -> Bool {
  line.condition == one.condition
    and line.total == one.total
    and one.runs.all(run => (run.build < build) == (line.side is :before))
}

spec fn accounted_hours(used: Tally, left_out: [LeftOut]) -> Int {
  used.hours.units + left_out.sum(line => line.total.hours.units)
}

spec fn accounted_faults(used: Tally, left_out: [LeftOut]) -> Int {
  used.faults + left_out.sum(line => line.total.faults)
}

// The split is just before `build`.
pub fn Account.new(all: [Series], build: Int) -> Account {
  // A condition is used if it has driving on both sides, and otherwise it's left out.
  spec two_sided = all.filter(one => series.has_both_sides(one.runs, build))
  spec one_sided = all.filter(one => not series.has_both_sides(one.runs, build))
  claim result.used.size == two_sided.size
    and every at, row in result.used { uses(row, two_sided[at], build) }
  claim result.left_out.size == one_sided.size
    and every at, line in result.left_out { leaves_out(line, one_sided[at], build) }

  claim accounted_hours(result.used_total.total, result.left_out)
    == all.sum(one => one.total.hours.units)
  claim accounted_faults(result.used_total.total, result.left_out)
    == all.sum(one => one.total.faults)

  var used = List<Used>(), left_out = List<LeftOut>()
  var sum = Sides { before: tally.nothing, after: tally.nothing, total: tally.nothing }
  for done, one in all {
    invariant every row in used { adds_across(row.sides) }
    invariant adds_across(sum) and adds_down(sum, used)
    invariant used.size == all[..done].filter(each => series.has_both_sides(each.runs, build)).size
    invariant every at, row in used {
      uses(row, all[..done].filter(each => series.has_both_sides(each.runs, build))[at], build)
    }

    invariant left_out.size
      == all[..done].filter(each => not series.has_both_sides(each.runs, build)).size
    invariant every at, line in left_out {
      leaves_out(
        line,
        all[..done].filter(each => not series.has_both_sides(each.runs, build))[at],
        build,
      )
    }

    invariant accounted_hours(sum.total, left_out)
      == all[..done].sum(each => each.total.hours.units)
    invariant accounted_faults(sum.total, left_out) == all[..done].sum(each => each.total.faults)

    split = one.split_at(build) else {
      side: Side = if one.runs[0].build < build { :before } else { :after }
      left_out.push(LeftOut { condition: one.condition, side, total: one.total })
      continue
    }

    used.push(Used {
      condition: one.condition,
      sides: Sides { before: split.before, after: split.after, total: one.total },
    })

    sum = Sides {
      before: sum.before.plus(split.before),
      after: sum.after.plus(split.after),
      total: sum.total.plus(one.total),
    }
  }

  Account { used, used_total: sum, left_out }
}

// **Nothing is lost.** What's used and what's left out add up to all of the runs, at any split.
pub proof fn every_run_is_accounted_for(runs: [Run], build: Int) {
  claim if Account(series.by_condition(runs), build) returns account {
    accounted_hours(account.used_total.total, account.left_out)
        == runs.sum(run => run.tally.hours.units)
      and accounted_faults(account.used_total.total, account.left_out)
        == runs.sum(run => run.tally.faults)
  }
}
