// Driving hours and fault counts. Both are exact, so sums of them never round.

pub type Hours = Decimal(6)

// Faults come only with driving time, so leaving out what wasn't driven loses none of them.
pub data Tally { hours: Hours, faults: Int } where hours >= 0, faults >= 0, hours > 0 or faults == 0

pub const nothing = Tally { hours: 0, faults: 0 }

pub fn Tally.is_driven(self) -> Bool { @hours > 0 }

// Returns none if a sum is too large to hold.
pub fn Tally.checked_plus(self, other: Tally) -> Tally? {
  Tally {
    hours: try @hours.checked_add(other.hours),
    faults: try @faults.checked_add(other.faults),
  }
}

pub fn Tally.plus(self, other: Tally) -> Tally {
  Tally { hours: @hours + other.hours, faults: @faults + other.faults }
}

pub fn Tally.minus(self, part: Tally) -> Tally {
  Tally { hours: @hours - part.hours, faults: @faults - part.faults }
}
