import random
import ./samples { Place, Sample, build_count, drive, history, run, run_on, runs_of }

fn advised(runs: [Run], count: Size) -> NextTrial { next_trial(Verdict(Finding(runs, count))) }

test "a wide span is halved where the rise is clearest" {
  runs = [
    run(0, :epoxy_full, 1000, 40),
    run(8, :epoxy_full, 1000, 160),
    run(0, :steel_full, 1000, 900),
    run(8, :steel_full, 1000, 900),
  ]

  // The roots of the rates are 0.2 and 0.4, and 2.706 / 0.04 is 67.65.
  expect advised(runs, 9) == NextTrial {
    plan: :narrow(none, 4, none),
    condition: Place.epoxy_full.condition(),
    hours: 68,
  }
}

test "an end of the span is driven too, just if its side would have fewer hours than the suspect" {
  (older_hours, newer_hours) =
    (Hours.units(each(29_999_999, 30_000_000)), Hours.units(each(29_999_999, 30_000_000)))
  [like] = series.by_condition([
    run(0, :epoxy_full, older_hours, 1),
    run(3, :epoxy_full, 20, 1),
    run(6, :epoxy_full, newer_hours, 1),
  ]) else panic("there's one condition")

  var expected: List<Size> = [3]
  if older_hours < 30 { expected.insert(0, 1) }
  if newer_hours < 30 { expected.push(5) }
  expect narrowing(3, Span { first: 2, last: 5 }, like, 10).builds() == expected
}

test "one suspect is checked against the build before it" {
  runs = [run(0, :steel_full, 1000, 40), run(1, :steel_full, 1000, 160)]
  expect advised(runs, 2)
    == NextTrial { plan: :confirm(0, 1), condition: Place.steel_full.condition(), hours: 136 }
}

test "a narrowest span of one build is singled out, and not confirmed, if it was widened" {
  runs = [
    run(0, :epoxy_full, 1000, 20),
    run(1, :epoxy_full, 200, 20),
    run(2, :epoxy_full, 1000, 100),
    run(1, :steel_full, 1000, 20),
    run(2, :steel_full, 200, 4),
    run(3, :steel_full, 1000, 100),
  ]
  expect advised(runs, 4).plan == :single_out(1, 2)
}

test "builds that share no condition are brought onto one" {
  runs = [run(0, :epoxy_full, 500, 5), run(1, :steel_full, 500, 125)]
  expect advised(runs, 2)
    == NextTrial { plan: :look(0, 1), condition: Place.steel_full.condition(), hours: 127 }
}

test "with no faults to go by, the trial is as long as the driving so far" {
  expect advised([run(0, :epoxy_full, 10, 0), run(1, :epoxy_full, 2.5, 0)], 2).hours == 13
}

test "a condition that's been ruled out gives way to one that hasn't" {
  runs = [run(0, :epoxy_full, 900, 90), run(1, :epoxy_full, 900, 90), run(0, :steel_full, 10, 1)]
  expect advised(runs, 2).condition == Place.steel_full.condition()
}

test "of two conditions that show the rise, the clearer is chosen" {
  (clearer, fainter) =
    each((Place.epoxy_full, Place.steel_full), (Place.steel_full, Place.epoxy_full))
  runs = [
    run(0, clearer, 1000, 40),
    run(1, clearer, 1000, 160),
    run(0, fainter, 1000, 40),
    run(1, fainter, 1000, 80),
  ]
  expect advised(runs, 2).condition == clearer.condition()
}

test "long driving of one build isn't a comparison" {
  runs = [run(0, :epoxy_full, 50, 5), run(1, :epoxy_full, 50, 5), run(0, :steel_full, 9000, 1)]
  expect advised(runs, 2).condition == Place.steel_full.condition()
}

test "a rise that's only hinted at is looked for as a doubling" {
  runs = [run(0, :epoxy_full, 1000, 40), run(1, :epoxy_full, 1000, 60)]

  // The roots of the rates 0.05 and 0.1 are 0.0926 apart, and 2 * 2.706 / 0.0926^2 is 630.9.
  expect advised(runs, 2)
    == NextTrial { plan: :look(0, 1), condition: Place.epoxy_full.condition(), hours: 631 }
}

test "a rise that only many floors together show is narrowed on one of them" {
  var runs: List<Run> = [run_on("lab", 1, 1, 0)]
  for floor in 0..20 {
    runs.extend([run_on("hall {floor}", 0, 100, 20), run_on("hall {floor}", 2, 100, 27)])
  }

  expect Finding(runs, 3).narrowest == Span { first: 1, last: 2 }
  expect advised(runs, 3).condition.floor == "hall 0"
}

type FloorCount = Int where 1 <= it <= 40
type MoreFaults = Int where 21 <= it <= 40

test "suspects are tried under a condition whose rate rose, however faintly" (
  floor_count: FloorCount,
  faults: MoreFaults,
  samples: List<Sample>,
) {
  // The usual places have no faults, so they show nothing.
  var runs = runs_of(samples.map(sample => Sample { ..sample, faults: 0 }))
  runs.extend([run_on("calmer", 0, 1, 1), run_on("calmer", build_count - 1, 0.1, 0)])
  newer = each(1, build_count - 1)
  for floor in 0..floor_count {
    runs.push(run_on("hall {floor}", 0, 100, 20))
    runs.push(run_on("hall {floor}", newer, 100, faults))
  }

  verdict = Verdict(Finding(runs, build_count))
  if verdict.suspects is not none {
    expect next_trial(verdict).condition.floor.starts_with("hall")
  }
}

test "the advice can always be followed" (samples: List<Sample>) {
  runs = runs_of(samples)
  if runs.all(one => one.tally.hours == 0) { return }
  next = advised(runs, build_count)
  expect next.hours >= 1 and next.plan.builds().all(build => build < build_count)
  expect runs.any(one => one.condition == next.condition and one.tally.hours > 0)
}

// Runs each trial that's advised until one suspect is left. Returns none if that takes too long.
fn follow_advice(
  edit rng: random.Rng,
  take runs: List<Run>,
  count: Size,
  culprit: Int,
  rise: F64,
) -> Int? {
  for _ in 0..30 {
    verdict = Verdict(Finding(runs, count))
    if verdict.suspects is some(span) and span.size() == 1 { return span.first }
    next = next_trial(verdict)
    place =
      Place.all.first_where(each => each.condition() == next.condition) else panic("it's known")
    for build in next.plan.builds() {
      per_hour = place.per_hour * if build >= culprit { rise } else { 1.0 }
      runs.push(drive(edit rng, build, place, Hours(next.hours), per_hour))
    }
  }

  none
}

test "following the advice finds a threefold rise among 32 builds" {
  var rng = random.new(3), right = 0
  for _ in 0..100 {
    culprit = rng.between(1, 31)

    // Most builds start with no driving at all.
    var runs = history(edit rng, 32, culprit, 3.0).filter(one => one.build % 8 == 0)
    runs.push(drive(edit rng, 0, :epoxy_full, 20, Place.epoxy_full.per_hour))
    found = follow_advice(edit rng, runs, 32, culprit, 3.0) else panic("30 trials weren't enough")
    if found == culprit { right += 1 }
  }

  expect right >= 95
}

test "the advice doesn't stall when the last suspect has few hours" {
  // It's build 2's few hours that leave any doubt, and no driving of build 1 can make up for them.
  runs: List<Run> = [run(1, :epoxy_full, 100_000, 5000), run(2, :epoxy_full, 8, 4)]
  expect Finding(runs, 3).narrowest == Span { first: 1, last: 2 }

  var rng = random.new(4)
  expect follow_advice(edit rng, runs, 3, 2, 10.0) == 2
}
