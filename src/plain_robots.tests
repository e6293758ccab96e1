// A slow model of the rules for robots, in the words of README.md. It adds up the rows afresh for
// each robot and round, and its odds are exact fractions.
import big { Integer }
import ./findings { Finding }
import ./plain_stretches { PlainStretch }
import ./plain_sums { faults, hours }
import ./series { Run }
import ./tally

pub data PlainBadRobot { name: Text, round: Int, shared_faults: Int, expected_tenths: Int }

data Fraction { top: Integer, bottom: Integer }

fn Fraction.new(top: Int, bottom: Int) -> Fraction {
  Fraction { top: Integer.from_int(top), bottom: Integer.from_int(bottom) }
}

fn Fraction.times_power(self, base: Fraction, power: Size) -> Fraction {
  Fraction { top: @top.mul(base.top.pow(power)), bottom: @bottom.mul(base.bottom.pow(power)) }
}

fn Fraction.plus(self, other: Fraction) -> Fraction {
  top = @top.mul(other.bottom).add(other.top.mul(@bottom))
  Fraction { top, bottom: @bottom.mul(other.bottom) }
}

pub fn runs_by(runs: [Run], name: Str) -> List<Run> { runs.filter(run => run.robot == name) }

fn drivers(runs: [Run]) -> List<Text> {
  Set.of(runs.filter(run => run.tally.hours > 0).map(run => run.robot)).keys().sorted()
}

// Gives every row of these robots 0 hours and 0 faults.
pub fn zeroed(runs: [Run], names: [Text]) -> List<Run> {
  runs.map(run => if names.has(run.robot) { Run { ..run, tally: tally.nothing } } else { run })
}

fn judge(runs: [Run], name: Str, bar: Int, round: Int) -> PlainBadRobot? {
  var odds = Fraction(1, 1), expected = Fraction(0, 1), shared_faults = 0
  for _, group in runs.group_by(run => (run.build, run.condition.floor, run.condition.payload)) {
    (own, peers) = (runs_by(group, name), group.filter(run => run.robot != name))
    if hours(own) == 0 or hours(peers) == 0 { continue }

    (own_time, peers_time, all_time) = (hours(own).units, hours(peers).units, hours(group).units)
    odds = odds
      .times_power(Fraction(5, 1), faults(own))
      .times_power(Fraction(all_time, all_time + 4 * own_time), faults(group))
    expected = expected.plus(Fraction(own_time * faults(peers), peers_time))
    shared_faults += faults(own)
  }

  if odds.top.compare(odds.bottom.mul_int(bar)) < 0 { return none }
  tenths = expected.top.mul_int(10).div_rounded(expected.bottom, :half_up)?.to_int()
  PlainBadRobot { name, round, shared_faults, expected_tenths: tenths else panic("it's small") }
}

pub fn bad_robots(runs: [Run]) -> List<PlainBadRobot> {
  var bad = List<PlainBadRobot>(), round = 1
  loop {
    rest = zeroed(runs, bad.map(robot => robot.name))
    found = drivers(rest).filter_map(name => judge(rest, name, 20 * drivers(runs).size, round))
    if found.is_empty() { break }
    bad.append(found)
    round += 1
  }

  bad.sorted_by(robot => robot.name).sorted_by(robot => -faults(runs_by(runs, robot.name)))
}

// Returns the robot to caution about, for the stretch that's reported.
pub fn caution(shown: PlainStretch) -> Text? {
  if not shown.has_suspects() { return none }

  split = Finding(shown.runs, shown.size).likeliest() else panic("suspects have a score")
  before = shown.runs.filter(run => run.build < split and run.tally.hours > 0)
  after = shown.runs.filter(
    run => run.build >= split and before.any(old_run => old_run.condition == run.condition)
  )
  name = drivers(after).sorted_by(driver => -faults(runs_by(after, driver)))[0]
  without = PlainStretch { ..shown, runs: zeroed(shown.runs, [name]) }
  if without.has_suspects() { none } else { name }
}
