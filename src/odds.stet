// Weighs one robot's faults against its peers'.
import big { Integer }
import ./tally { Tally }

// The driving in a group that a robot shares.
pub data Comparison { own: Tally, peers: Tally } where own.hours > 0, peers.hours > 0

// The odds weigh this many times the peers' rate of faults against an equal rate.
const times_as_bad = 5

// Exact odds grow by several digits for each fault, so with more than this they'd take too long.
const max_faults_for_exact_odds = 10_000

fn Comparison.both(self) -> Tally { @own.plus(@peers) }

fn reach_exactly(comparisons: [Comparison], bar: Int) -> Bool {
  var odds = Integer.from_int(1), needed = Integer.from_int(bar)
  for one in comparisons {
    both = one.both()
    if both.faults == 0 { continue }

    hours = Integer.from_int(both.hours.units)
    weighted_hours = Integer.from_int(one.own.hours.units).mul_int(times_as_bad - 1).add(hours)
    odds = odds.mul(Integer.from_int(times_as_bad).pow(one.own.faults).mul(hours.pow(both.faults)))
    needed = needed.mul(weighted_hours.pow(both.faults))
  }

  odds.compare(needed) >= 0
}

// Says whether the product of 5^f / (1 + 4p)^F is at least `bar`, where the robot has f of a
// group's F faults, and a share p of its hours.
pub fn reach(comparisons: [Comparison], bar: Int) -> Bool {
  var own_faults = 0, all_faults = 0, log_needed = F64(bar).ln()
  for one in comparisons {
    both = one.both()
    share = F64(one.own.hours.units) / F64(both.hours.units)
    own_faults += one.own.faults
    all_faults += both.faults
    log_needed += F64(both.faults) * (F64(times_as_bad - 1) * share).log1p()
  }

  lead = F64(own_faults) * F64(times_as_bad).ln() - log_needed
  worst_rounding = F64(comparisons.size + 16) * F64.epsilon() * log_needed
  if lead.abs() > worst_rounding { return lead > 0.0 }

  // The logs can't tell, as when round numbers of hours give odds that equal the bar. If exact odds
  // are out of reach too, the robot gets the benefit of the doubt.
  all_faults <= max_faults_for_exact_odds and reach_exactly(comparisons, bar)
}

// Returns the faults that the peers' rates give for the robot's hours, in tenths, with a half
// rounded up. That can be far more than an Int holds.
pub fn expected_tenths(comparisons: [Comparison]) -> Integer {
  // Terms are rounded up, at 30 more places, so that a sum of just a half can't fall short of it.
  tenth = Integer.from_int(10).pow(30)
  var sum = Integer.from_int(0)
  for one in comparisons {
    scaled = tenth.mul_int(10).mul_int(one.own.hours.units).mul_int(one.peers.faults)
    term = scaled.div_rounded(Integer.from_int(one.peers.hours.units), :up)
    sum = sum.add(term else panic("peers have driving time"))
  }

  sum.div_rounded(tenth, :half_up) else panic("a tenth isn't 0")
}
