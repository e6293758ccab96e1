// Lines trials up by the order of their builds.
import ./labels
import ./series { Run }
import ./trials { Trial }

// A run's build is a position in `builds`, which has the labels, oldest first.
pub data History { builds: List<Text>, runs: List<Run> }

pub table TooLittle | message: Str {
  builds            | "there have to be at least two builds to compare"
  driving           | "no build has any driving time"
}

spec fn stands_for(run: Run, row: Trial, builds: [Text]) -> Bool {
  run.build < builds.size
    and builds[run.build] == row.build
    and run.condition == row.condition
    and run.tally == row.tally
    and run.robot == row.robot
}

fn distinct_labels(rows: [Trial]) -> List<Text> {
  claim result.all_distinct(label => label)
  claim every label in result { rows.any(row => row.build == label) }
  claim every row in rows { result.has(row.build) }

  var seen = Set<Text>()
  for row in rows { _ = seen.add(row.build) }
  seen.keys()
}

pub fn History.new(rows: [Trial], extra_trial_words: [Text]) -> History {
  spec has_two_builds = any row in rows { row.build != rows[0].build }
  spec has_driving = any row in rows { row.tally.hours > 0 }
  claim succeeds == (has_two_builds and has_driving)

  // The builds are the rows' labels, each once.
  claim if succeeds {
    result.builds.size >= 2 and result.builds.all_distinct(label => label)
  }

  claim if succeeds {
    every label in result.builds { rows.any(row => row.build == label) }
  }

  // **No row is dropped.** Each becomes one run, of its own build.
  claim if succeeds {
    result.runs.size == rows.size
      and every at, row in rows { stands_for(result.runs[at], row, result.builds) }
  }

  seen = distinct_labels(rows)
  if seen.size < 2 { fail TooLittle.builds }
  if not rows.any(row => row.tally.is_driven()) { fail TooLittle.driving }

  builds = labels.oldest_first(seen, extra_trial_words)
  var positions = Map<Text, Size>()
  for position, label in builds {
    invariant every known, at in positions { at < builds.size and builds[at] == known }

    positions[label] = position
  }

  runs = rows.map(row => Run {
    build: positions.get(row.build) else panic("sorting keeps every label"),
    condition: row.condition,
    tally: row.tally,
    robot: row.robot,
  })

  History { builds, runs }
}
