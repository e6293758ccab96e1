import ./samples { Sample, names, runs_of }

fn rows_of(runs: [Run]) -> List<Trial> {
  runs.map(run => Trial {
    build: names[run.build],
    condition: run.condition,
    tally: run.tally,
    robot: run.robot,
  })
}

test "each row becomes a run at its label's place in the order" (samples: List<Sample>) {
  none_driven = samples.map(sample => Sample { ..sample, tenths_of_hours: 0 })
  rows = rows_of(runs_of(if each(false, true) { none_driven } else { samples }))
  builds = names.filter(name => rows.any(row => row.build == name))
  if builds.size < 2 {
    expect History(rows, ["field"]) fails TooLittle.builds
  } else if rows.all(row => row.tally.hours == 0) {
    expect History(rows, ["field"]) fails TooLittle.driving
  } else {
    runs = rows.map(row => Run {
      build: builds.find(row.build) else panic("it's listed"),
      condition: row.condition,
      tally: row.tally,
    })

    expect History(rows, ["field"]) == History { builds, runs }
  }
}

test "a repeated row is kept, and so is a build that wasn't driven" {
  driven = Run { ..samples.run(4, :epoxy_full, 1.5, 2), robot: "R7" }
  idle = samples.run(0, :epoxy_full, 0, 0)
  runs: List<Run> = [Run { ..driven, build: 1 }, idle, Run { ..driven, build: 1 }]
  expect History(rows_of([driven, idle, driven]), []) == History { builds: ["1.9", "1.10"], runs }
}
