// Runs for the tests of several modules.
import ./series { Run }
import ./tally { Hours, Tally }
import ./trials { Condition }

// Each of these shares its floor or its payload with the first.
pub table Place | floor: Str | payload: Str {
  epoxy_full    | "epoxy"    | "full"
  epoxy_empty   | "epoxy"    | "empty"
  steel_full    | "steel"    | "full"
}

pub fn Place.condition(self) -> Condition { Condition { floor: @floor, payload: @payload } }

pub fn run(build: Size, place: Place, hours: Hours, faults: Int) -> Run {
  Run { build, condition: place.condition(), tally: Tally { hours, faults } }
}

pub const build_count = 6

pub type Build = Int where 0 <= it < build_count

// A run to generate. With few builds and places, two often share one.
pub data Sample { build: Build, place: Place, tenths_of_hours: u8, faults: u8 }

pub fn runs_of(samples: [Sample]) -> List<Run> {
  samples.map(sample => {
    faults = if sample.tenths_of_hours == 0 { 0 } else { Int(sample.faults) }
    run(sample.build, sample.place, Hours.units(Int(sample.tenths_of_hours) * 100_000), faults)
  })
}
