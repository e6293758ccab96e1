import ./plain_sums { faults, hours }
import ./samples { Place, Sample, build_count, run, runs_of }

test "a series is split only between builds that were driven" {
  all = by_condition([
    run(3, :epoxy_full, 0.3, 4),
    run(0, :epoxy_full, 0.1, 1),
    run(1, :epoxy_full, 0, 0),
    run(2, :steel_full, 50, 9),
    run(0, :epoxy_full, 0.2, 0),
    run(2, :epoxy_empty, 0, 0),
  ])

  before = Tally { hours: 0.3, faults: 1 }
  after = Tally { hours: 0.3, faults: 4 }
  expect all.map(series => series.condition.floor) == ["epoxy", "steel"]
  expect all[0].splits == [Split { older: 0, newer: 3, before, after }]
  expect all[1].splits.is_empty()
}

fn plain_total(runs: [Run]) -> Tally { Tally { hours: hours(runs), faults: faults(runs) } }

test "each side of a split is the sum of the like runs on that side" (samples: List<Sample>) {
  runs = runs_of(samples)
  all = by_condition(runs)
  for place in Place.all {
    like = runs.filter(one => one.condition == place.condition())
    found = all.filter(series => series.condition == place.condition())
    expect found.size == if plain_total(like).hours > 0 { 1 } else { 0 }
    for series in found {
      expect series.total == plain_total(like)
      for build in 0..=build_count {
        before = plain_total(like.filter(one => one.build < build))
        after = plain_total(like.filter(one => one.build >= build))
        sides = series.splits
          .filter(split => split.covers(build))
          .map(split => (split.before, split.after))
        if before.hours > 0 and after.hours > 0 {
          expect sides == [(before, after)]
        } else {
          expect sides.is_empty() and series.split_at(build) is none
        }
      }
    }
  }
}
