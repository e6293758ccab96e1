// Checks whether the suspects rest on one robot. One that drove alone has no peers to show it up.
import ./findings { Finding }
import ./series

// Returns the robot with the most faults in the After column at `build`, and the first of a tie.
fn most_faults_after(finding: Finding, build: Size) -> Text? {
  used = finding.series.filter(one => one.split_at(build) is not none)
  after = used.flat_map(one => one.runs.filter(run => run.build >= build))
  totals = after.group_by(run => run.robot).map((robot, runs) => (robot, series.total_of(runs)))
  (robot, _) = try totals.min_by(((name, total)) => (-total.faults, name[..]))
  robot
}

// Returns that robot for the last table, if the suspects would go without its driving.
pub fn robot_behind_suspects(finding: Finding) -> Text? {
  if finding.narrowest is none { return none }

  robot = try most_faults_after(finding, try finding.likeliest())
  others = finding.runs_where(run => run.robot != robot)
  if Finding(others, finding.builds.size).narrowest is none { robot } else { none }
}
