// Lines trials up by the order of their builds.
import ./labels
import ./series { Run }
import ./trials { Trial }

// A run's build is a position in `builds`, which has the labels, oldest first.
pub data History { builds: List<Text>, runs: List<Run> }

pub table TooLittle | message: Str {
  builds            | "there have to be at least two builds to compare"
  driving           | "no build has any driving time"
}

pub fn History.new(rows: [Trial], extra_trial_words: [Text]) -> History {
  var seen = Set<Text>()
  for row in rows { _ = seen.add(row.build) }
  if seen.size < 2 { fail TooLittle.builds }
  if not rows.any(row => row.tally.is_driven()) { fail TooLittle.driving }

  builds = labels.oldest_first(seen.keys(), extra_trial_words)
  var positions = Map<Text, Size>()
  for position, label in builds { positions[label] = position }
  runs = rows.map(row => Run {
    build: positions.get(row.build) else panic("sorting keeps every label"),
    condition: row.condition,
    tally: row.tally,
  })

  History { builds, runs }
}
