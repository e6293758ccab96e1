import math
import ./samples { FewSamples, Place, Sample, build_count, run, run_on, runs_of }
import ./series { Run }

fn scores_of(runs: [Run], count: Size = build_count) -> List<F64?> {
  by_build(series.by_condition(runs), count, :rise)
}

fn score_of(runs: [Run], build: Int) -> F64 { scores_of(runs)[build] else panic("it has no score") }

fn are_near(a: F64?, b: F64?) -> Bool {
  if a is some(x) and b is some(y) { (x - y).abs() < 1e-8 } else { a is none and b is none }
}

test "a rise scores highest where it happened, and a fall scores below 0" {
  rising = [2, 3, 2, 20, 19]
  runs = List.filled_by(5, build => run(build, :epoxy_full, 100, rising[build]))
  for other in [1, 2, 4] { expect score_of(runs, 3) > score_of(runs, other) }
  expect score_of([run(0, :epoxy_full, 100, 20), run(1, :epoxy_full, 100, 2)], 1) < 0.0
}

test "builds that share no condition get no score" {
  other = each(Place.steel_full, Place.epoxy_empty)
  expect scores_of([run(0, :epoxy_full, 900, 1), run(1, other, 900, 500)], 2) == [none, none]
}

test "moving the trials to a harder floor isn't a rise" {
  runs = [
    run(0, :epoxy_full, 1000, 10),
    run(0, :steel_full, 100, 50),
    run(1, :epoxy_full, 100, 1),
    run(1, :steel_full, 1000, 500),
  ]

  expect score_of(runs, 1) < 0.0
}

test "a rise on one floor isn't drowned by a busy floor that has none" {
  runs = [
    run(0, :epoxy_full, 100, 2),
    run(1, :epoxy_full, 100, 30),
    run(0, :steel_full, 1000, 5000),
    run(1, :steel_full, 1000, 5000),
  ]

  expect score_of(runs, 1) > 10.0
}

test "a build that wasn't driven scores the same as the next" {
  runs = [run(0, :epoxy_full, 100, 2), run(1, :epoxy_full, 0, 0), run(2, :epoxy_full, 100, 30)]
  expect score_of(runs, 1) == score_of(runs, 2)
}

test "the most extreme counts have finite scores" {
  (few, many) =
    (run(0, :epoxy_full, 9_000_000_000_000, 0), run(1, :epoxy_full, 0.000001, Int.max_value()))
  expect score_of([few, many], 1).is_finite()
  expect score_of([Run { ..few, build: 2 }, many], 2).is_finite()
}

// The chance of these faults falling as they did, without the binomial coefficient, as a log.
fn log_binomial(faults_before: Int, faults_after: Int, chance_after: F64) -> F64 {
  F64(faults_before) * (1.0 - chance_after).ln() + F64(faults_after) * chance_after.ln()
}

// Works a score out from the rows, one condition at a time. It multiplies chances directly, so it
// needs few faults.
fn plain_score(runs: [Run], build: Int) -> F64? {
  var telling = 0, sides = List<(F64, F64, Int, Int)>()
  for place in Place.all {
    like = runs.filter(one => one.condition == place.condition() and one.tally.hours > 0)
    if like.all(one => one.tally.faults == 0) or like.all(one => one.build == like[0].build) {
      continue
    }

    telling += 1
    (before, after) =
      (like.filter(one => one.build < build), like.filter(one => one.build >= build))
    if before.is_empty() or after.is_empty() { continue }
    sides.push(
      (
        F64(before.sum(one => one.tally.hours)),
        F64(after.sum(one => one.tally.hours)),
        before.sum(one => one.tally.faults),
        after.sum(one => one.tally.faults),
      )
    )
  }

  if sides.is_empty() { return none }

  // For each condition, how much likelier each size of rise makes its faults.
  sizes: List<F64> = [1.1, 1.25, 1.5, 2.0, 3.0, 5.0, 10.0, 30.0, 100.0]
  ratios = sides.map(((hours_before, hours_after, faults_before, faults_after)) => {
    sizes.map(rise => {
      steady = hours_after / (hours_before + hours_after)
      risen = rise * hours_after / (hours_before + rise * hours_after)
      (
        log_binomial(faults_before, faults_after, risen)
          - log_binomial(faults_before, faults_after, steady)
      ).exp()
    })
  })

  var one_size = 0.0, own_sizes = 0.0
  for reach in [1.0, 1.0 / F64(telling).sqrt(), 1.0 / F64(telling)] {
    for at in 0..9 {
      one_size += together(ratios.map(by_size => by_size[at]), reach) / 27.0
    }

    own_sizes += together(ratios.map(by_size => math.sum(by_size) / 9.0), reach) / 3.0
  }

  ((one_size + own_sizes) / 2.0).ln()
}

// Combines the conditions' ratios, if `reach` is the chance that the rise reaches each.
fn together(ratios: [F64], reach: F64) -> F64 {
  var product = 1.0
  for ratio in ratios { product *= 1.0 - reach + reach * ratio }
  product
}

test "the scores match a plain model's" (samples: FewSamples) {
  runs = runs_of(samples.map(sample => Sample { ..sample, faults: sample.faults % 8 }))
  for build, score in scores_of(runs) { expect are_near(score, plain_score(runs, build)) }
}

test "a condition's own pace doesn't matter" (samples: List<Sample>) {
  runs = runs_of(samples)
  var slowed = copy runs
  for edit one in slowed {
    if one.condition == Place.epoxy_full.condition() { one.tally.hours *= 1000 }
  }

  slowed_scores = scores_of(slowed)
  for build, score in scores_of(runs) { expect are_near(score, slowed_scores[build]) }
}

// A condition in which only the two oldest builds were driven.
fn gravel_pair(first_faults: Int, second_faults: Int) -> List<Run> {
  [run_on("gravel", 0, 100, first_faults), run_on("gravel", 1, 100, second_faults)]
}

test "a huge count on one floor doesn't make a rise on another" {
  runs = [
    run(0, :epoxy_full, 100, 40),
    run(2, :epoxy_full, 100, 2),
    run(2, :steel_full, 100, 5),
    run(3, :steel_full, 100, 5),
  ]

  expect score_of(gravel_pair(9_000_000_000_000_000_000, 0) + runs, 3) < 0.0
}

test "a condition's faults don't move the scores of builds after its last" (
  samples: List<Sample>,
  digits: u8,
) {
  many = 9 * Int(10).pow(Int(digits) % 19)
  runs = runs_of(samples)
  expected = scores_of(gravel_pair(1, 1) + runs)
  for gravel in [gravel_pair(many, 0), gravel_pair(0, many)] {
    actual = scores_of(gravel + runs)
    for build in 2..build_count { expect are_near(actual[build], expected[build]) }
  }
}
