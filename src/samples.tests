// Runs for the tests of several modules.
import random
import ./series { Run }
import ./tally { Hours, Tally }
import ./trials { Condition }

// Each of these shares its floor or its payload with the first.
pub table Place | floor: Str | payload: Str | per_hour: F64 {
  epoxy_full    | "epoxy"    | "full"       | 0.05
  epoxy_empty   | "epoxy"    | "empty"      | 0.02
  steel_full    | "steel"    | "full"       | 0.2
}

pub fn Place.condition(self) -> Condition { Condition { floor: @floor, payload: @payload } }

// Returns a run on any floor, for when the usual places aren't enough.
pub fn run_on(floor: Str, build: Size, hours: Hours, faults: Int, payload: Str = "full") -> Run {
  Run { build, condition: Condition { floor, payload }, tally: Tally { hours, faults } }
}

pub fn run(build: Size, place: Place, hours: Hours, faults: Int) -> Run {
  run_on(place.floor, build, hours, faults, place.payload)
}

pub fn run_by(
  robot: Str,
  build: Size,
  hours: Hours,
  faults: Int,
  place: Place = :epoxy_full,
) -> Run {
  Run { ..run(build, place, hours, faults), robot }
}

pub const build_count = 6

// Labels for those builds, if "field" is a trial word. They're oldest first, which is neither the
// order of their spelling nor strverscmp's.
pub const names: List<Text> = ["1.9", "1.10-field2", "1.10-rc9", "1.10-rc10", "1.10", "1.10.1"]

pub type Build = Int where 0 <= it < build_count

// A run to generate. With few builds and places, two often share one.
pub data Sample { build: Build, place: Place, tenths_of_hours: u8, faults: u8 }

// Few enough for a slow model.
pub type FewSamples = List<Sample> where it.size <= 20

pub fn runs_of(samples: [Sample]) -> List<Run> {
  samples.map(sample => {
    faults = if sample.tenths_of_hours == 0 { 0 } else { Int(sample.faults) }
    run(sample.build, sample.place, Hours.units(Int(sample.tenths_of_hours) * 100_000), faults)
  })
}

// Returns the sample's run with no noise: its faults in an hour are `level` times its place's rate.
// Each tenth of an hour counts as a whole one, so that the faults come out whole.
pub fn Sample.steady_run(self, level: Int, place_rates: [Int; 3] = [1, 7, 50]) -> Run {
  hours = Int(@tenths_of_hours)
  run(@build, @place, Hours(hours), hours * place_rates[Int(@place)] * level)
}

// Draws the faults of a trial whose true rate is `per_hour`.
pub fn drive(edit rng: random.Rng, build: Size, place: Place, hours: Hours, per_hour: F64) -> Run {
  var faults = 0, clock = 0.0
  loop {
    clock -= (1.0 - rng.float()).ln() / per_hour
    if clock > F64(hours) { return run(build, place, hours, faults) }
    faults += 1
  }
}

// Draws a patchy history in which faults are `rise` times as common from `culprit` on. The places
// differ tenfold, and newer builds are driven more often on the hardest.
pub fn history(edit rng: random.Rng, count: Size, culprit: Int, rise: F64) -> List<Run> {
  var runs = List<Run>()
  for build in 0..count {
    for place in Place.all {
      newness = F64(build) / F64(count)
      if not rng.chance(if place is :steel_full { newness } else { 0.8 - 0.5 * newness }) {
        continue
      }

      per_hour = place.per_hour * if build >= culprit { rise } else { 1.0 }
      runs.push(drive(edit rng, build, place, Hours(rng.between(5, 100)), per_hour))
    }
  }

  runs
}

// Byte by byte, these are in neither this order nor that of their numbers.
pub const robot_names: List<Text> = ["amr", "R9", "R10", "Éa", "r9"]

// Draws patchy driving by robots that differ widely, with repeated and empty rows. The builds' rate
// of faults may rise or fall too.
pub fn fleet_history(edit rng: random.Rng) -> List<Run> {
  wear = robot_names.map(_ => [1.0, 1.0, 1.0, 6.0, 30.0][rng.below(5)])
  (change_at, change) = (rng.below(build_count), [0.2, 1.0, 4.0][rng.below(3)])
  var runs = List<Run>()
  for _ in 0..rng.between(4, 40) {
    (robot, build) = (rng.below(robot_names.size), rng.below(build_count))
    place = Place.all[rng.below(Place.all.size)]
    per_hour = place.per_hour * wear[robot] * if build >= change_at { change } else { 1.0 }
    driven = drive(edit rng, build, place, Hours(10 * rng.below(6)), per_hour)
    runs.push(Run { ..driven, robot: robot_names[robot] })
  }

  runs
}

// Draws a history with no noise, in which each floor has a few neighboring builds, and a rise of
// its own size, at a build of its own. Some floors have several payloads that go the same way.
pub fn uneven_rises(edit rng: random.Rng) -> List<Run> {
  var runs = List<Run>()
  for floor in 0..rng.between(2, 3) {
    culprit = rng.between(1, build_count - 1)
    (rise, payload_count) = ([2, 5, 10][rng.below(3)], [1, 1, 8][rng.below(3)])
    for build in max(culprit - 2, 0)..min(culprit + 2, build_count) {
      length = [0, 200, 1000, 1000][rng.below(4)]
      count = length / 50 * if build < culprit { 1 } else { rise }
      for payload in 0..payload_count {
        runs.push(run_on("hall{floor}", build, Hours(length), count, "{payload}kg"))
      }
    }
  }

  runs
}
