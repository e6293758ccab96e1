// Finds the build that --since names, if a report can start from it.
import ./series { Run }

pub table BadStart | reason: Str {
  unknown          | "it isn't a build in the file"
  newest           | "it's the newest build, so there's none to compare it with"
  no_driving       | "no driving is left to weigh from it on"
}

// Returns the label's position in `builds`. `kept` leaves out the runs of any bad robots.
pub fn find_start(label: Str, builds: [Text], kept: [Run]) -> Size {
  start = builds.find(label) else fail BadStart.unknown
  if start == builds.size - 1 { fail BadStart.newest }
  if not kept.any(run => run.build >= start and run.tally.is_driven()) { fail BadStart.no_driving }
  start
}
