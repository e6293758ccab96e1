// Finds the build that --since names, if a report can start from it.
import ./series { Run }

pub table BadStart | reason: Str {
  unknown          | "it isn't a build in the file"
  newest           | "it's the newest build, so there's none to compare it with"
  no_driving       | "no driving is left to weigh from it on"
}

spec fn can_start_at(at: Int, label: Str, builds: [Text], kept: [Run]) -> Bool {
  0 <= at < builds.size - 1
    and builds[at] == label
    and any run in kept { run.build >= at and run.tally.hours > 0 }
}

// Returns the label's position in `builds`. `kept` leaves out the runs of any bad robots.
pub fn find_start(label: Str, builds: [Text], kept: [Run]) -> Size {
  claim succeeds == any at in 0..builds.size { can_start_at(at, label, builds, kept) }
  claim if succeeds { can_start_at(result, label, builds, kept) }

  start = builds.find(label) else fail BadStart.unknown
  if start == builds.size - 1 { fail BadStart.newest }
  if not kept.any(run => run.build >= start and run.tally.is_driven()) { fail BadStart.no_driving }
  start
}
