import math
import random
import ./plain_stretches { PlainStretch }
import ./samples { Place, Sample, build_count, history, run, run_on, runs_of }
import ./verdicts { Verdict }

test "a clear rise has one suspect" {
  faults = [2, 3, 2, 30, 29]
  finding = Finding(List.filled_by(5, build => run(build, :epoxy_full, 100, faults[build])), 5)
  expect finding.narrowest == Span { first: 3, last: 3 } and finding.likeliest() == 3
}

test "a steady rate, a fall and thin evidence have no suspects" {
  (before, after) = each((20, 20), (40, 2), (0, 0), (0, 2))
  runs = [run(0, :epoxy_full, 100, before), run(1, :epoxy_full, 100, after)]
  expect Finding(runs, 2).narrowest is none
}

test "a build that can't be compared stays a suspect" {
  unknown =
    each(run(1, :epoxy_full, 0, 0), run(1, :steel_full, 5000, 0), run(1, :epoxy_empty, 9, 1))
  finding = Finding([run(0, :epoxy_full, 100, 2), unknown, run(2, :epoxy_full, 100, 30)], 3)
  expect finding.narrowest == Span { first: 1, last: 2 } and finding.likeliest() == 2
}

test "a long stretch of builds that weren't driven is kept whole" {
  runs = [run(0, :epoxy_full, 100, 2), run(99, :epoxy_full, 100, 60)]
  expect Finding(runs, 100).narrowest == Span { first: 1, last: 99 }
}

test "a build that wasn't driven is a suspect just when the next one is" (samples: List<Sample>) {
  runs = runs_of(samples)
  span = Finding(runs, build_count).narrowest else return
  for build in 1..build_count - 1 {
    if runs.all(one => one.build != build or one.tally.hours == 0) {
      expect (span.first <= build <= span.last) == (span.first <= build + 1 <= span.last)
    }
  }
}

test "trials under a condition of their own change no verdict" (
  samples: List<Sample>,
  extra: Sample,
) {
  runs = runs_of(samples)
  counts = runs_of([extra])[0].tally
  alone = run_on("gravel", extra.build, counts.hours, counts.faults, extra.place.payload)
  (before, after) = (Finding(runs, build_count), Finding(runs + [alone], build_count))
  expect after.narrowest == before.narrowest
  expect after.builds.map(build => build.candidate) == before.builds.map(build => build.candidate)
}

test "with no rise, a build is blamed in under 5% of histories" {
  var rng = random.new(1), blamed = 0
  for _ in 0..400 {
    if Finding(history(edit rng, 12, 0, 1.0), 12).narrowest is not none { blamed += 1 }
  }

  expect blamed < 20
}

test "a fourfold rise is usually found, and 95% of the spans hold its build" {
  var rng = random.new(2), found = 0, right = 0
  for _ in 0..400 {
    culprit = rng.between(1, 11)
    span = Finding(history(edit rng, 12, culprit, 4.0), 12).narrowest else continue
    found += 1
    if span.first <= culprit <= span.last { right += 1 }
  }

  expect found >= 300 and right * 100 >= found * 95
}

// The 95% claims take the weights as given, so this ties them to the scores by Bayes' rule. Before
// any evidence, half of the chance is that of no rise, and the other half is shared evenly.
test "the chances follow from the scores" (samples: List<Sample>) {
  runs = runs_of(samples.map(sample => Sample { ..sample, faults: sample.faults % 8 }))
  finding = Finding(runs, build_count)
  build_scores = scores.by_build(series.by_condition(runs), build_count, :rise)
  expect finding.builds.map(build => build.score) == build_scores

  rises = build_scores[1..].map(score => 0.5 / F64(build_count - 1) * (score else 0.0).exp())
  expected: List<F64> = [0.5, 0.0] + rises
  weights: List<Size> =
    [finding.no_rise_weight] + finding.builds.map(build => build.candidate.weight)
  for at, weight in weights {
    chance = F64(weight) / F64(finding.total_weight())
    expect (chance - expected[at] / math.sum(expected)).abs() < 1e-8
  }
}

test "a rise is favored just when its chance is above 50%" {
  for faults in 0..2000 {
    finding = Finding([run(0, :epoxy_full, 100, 10), run(2, :epoxy_full, 100, faults)], 5)
    expect finding.favors_a_rise() == (2 * finding.no_rise_weight < finding.total_weight())
  }
}

test "with nothing to compare, a rise isn't favored, however many builds there are" {
  runs = [run(0, :epoxy_full, 100, 1), run(1, :steel_full, 100, 90)]
  expect not Finding(runs, each(2..40)).favors_a_rise()
}

test "nobody is blamed if no condition's rate ever goes up" (samples: List<Sample>, falls_at: u8) {
  // Places differ in their rates, and builds in where they were driven and for how long.
  runs = samples.map(sample => sample.steady_run(if sample.build < falls_at { 2 } else { 1 }))
  expect Finding(runs, build_count).narrowest is none
}

test "a row with no driving time changes nothing" (samples: List<Sample>, extra: Sample) {
  runs = runs_of(samples)
  idle = run(extra.build, extra.place, 0, 0)
  expect Finding([idle] + runs, build_count) == Finding(runs, build_count)
}

test "a steep rise on one floor doesn't hide where another floor's began" {
  located = List.filled_by(8, at => run(at, :epoxy_full, 1000, if at < 3 { 100 } else { 200 }))
  steep = [run(0, :steel_full, 1000, 10), run(7, :steel_full, 1000, 1000)]
  expect Finding(located, 8).narrowest == Span { first: 3, last: 3 }
  expect Finding(located + steep, 8).narrowest == Span { first: 3, last: 3 }
}

type Rise = Int where 2 <= it <= 200
type Culprit = Int where 1 <= it < build_count

test "a clear rise is located whatever its size under each condition" (
  culprit: Culprit,
  rises: [Rise; 3],
  others: List<(samples.Build, Place)>,
) {
  // One place has every build, which is enough by itself. The other trials only agree with it.
  driven = List.filled_by(build_count, at => (at, Place.epoxy_full))
    + others.map(((at, place)) => (Size(at), place))
  runs = driven.map(((at, place)) => {
    run(at, place, 1000, 100 * if at < culprit { 1 } else { rises[Int(place)] })
  })

  expect Verdict(Finding(runs, build_count)).suspects == Span { first: culprit, last: culprit }
}

test "a fall is a rise with the builds newest first" (samples: List<Sample>) {
  most_faults = each(4, 256)
  runs = runs_of(samples.map(sample => Sample {
    ..sample,
    faults: u8(Int(sample.faults) % most_faults),
  }))

  expect Finding(runs, build_count).fall()
    == PlainStretch { first: 0, size: build_count, runs }.fall()
}

test "a fall takes as much evidence as a rise" {
  for faults in 10..40 {
    falling = Finding([run(0, :epoxy_full, 100, faults), run(1, :epoxy_full, 100, 10)], 2)
    rising = Finding([run(0, :epoxy_full, 100, 10), run(1, :epoxy_full, 100, faults)], 2)
    expect falling.fall() == rising.narrowest?.first
  }
}

test "of falls that tie, the newest is taken" {
  runs = Place.all.flat_map(place => {
    pair: List<Run> = [run(2 * Int(place), place, 100, 90), run(2 * Int(place) + 1, place, 100, 3)]
    pair
  })

  expect Finding(runs, 6).fall() == 5
}

test "a change of condition, or a build that wasn't driven, isn't a fall" (samples: List<Sample>) {
  // Each place keeps its own rate.
  runs = samples.map(sample => sample.steady_run(1, place_rates: [50, 0, 7]))
  expect Finding(runs, build_count).fall() is none
}

test "a fall is at a driven build, where some condition's own rate is lower from there on" (
  samples: List<Sample>,
) {
  runs = runs_of(samples)
  finding = Finding(runs, build_count)
  build = finding.fall() else return
  expect runs.any(one => one.build == build and one.tally.hours > 0)
  expect finding.series.filter_map(one => one.split_at(build)).any(split => {
    split.after.faults * split.before.hours.units < split.before.faults * split.after.hours.units
  })
}
