import random
import ./samples { Sample, build_count, history, run, runs_of }

test "a clear rise has one suspect" {
  faults = [2, 3, 2, 30, 29]
  finding = Finding(List.filled_by(5, build => run(build, :epoxy_full, 100, faults[build])), 5)
  expect finding.suspects == Span { first: 3, last: 3 } and finding.likeliest() == 3
}

test "a steady rate, a fall and thin evidence have no suspects" {
  (before, after) = each((20, 20), (40, 2), (0, 0), (0, 2))
  runs = [run(0, :epoxy_full, 100, before), run(1, :epoxy_full, 100, after)]
  expect Finding(runs, 2).suspects is none
}

test "a build that can't be compared stays a suspect" {
  unknown =
    each(run(1, :epoxy_full, 0, 0), run(1, :steel_full, 5000, 0), run(1, :epoxy_empty, 9, 1))
  finding = Finding([run(0, :epoxy_full, 100, 2), unknown, run(2, :epoxy_full, 100, 30)], 3)
  expect finding.suspects == Span { first: 1, last: 2 } and finding.likeliest() == 2
}

test "a long stretch of builds that weren't driven is kept whole" {
  runs = [run(0, :epoxy_full, 100, 2), run(99, :epoxy_full, 100, 60)]
  expect Finding(runs, 100).suspects == Span { first: 1, last: 99 }
}

test "a build that wasn't driven is a suspect just when the next one is" (samples: List<Sample>) {
  runs = runs_of(samples)
  span = Finding(runs, build_count).suspects else return
  for build in 1..build_count - 1 {
    if runs.all(one => one.build != build or one.tally.hours == 0) {
      expect (span.first <= build <= span.last) == (span.first <= build + 1 <= span.last)
    }
  }
}

test "trials under a condition of their own change no verdict" (
  samples: List<Sample>,
  extra: Sample,
) {
  runs = runs_of(samples)
  var alone = runs_of([extra])[0]
  alone.condition.floor = "gravel"
  (before, after) = (Finding(runs, build_count), Finding(runs + [alone], build_count))
  expect after.suspects == before.suspects
  expect after.builds.map(build => build.candidate) == before.builds.map(build => build.candidate)
}

test "with no rise, a build is blamed in under 5% of histories" {
  var rng = random.new(1), blamed = 0
  for _ in 0..400 {
    if Finding(history(edit rng, 12, 0, 1.0), 12).suspects is not none { blamed += 1 }
  }

  expect blamed < 20
}

test "a fourfold rise is usually found, and 95% of the spans hold its build" {
  var rng = random.new(2), found = 0, right = 0
  for _ in 0..400 {
    culprit = rng.between(1, 11)
    span = Finding(history(edit rng, 12, culprit, 4.0), 12).suspects else continue
    found += 1
    if span.first <= culprit <= span.last { right += 1 }
  }

  expect found >= 300 and right * 100 >= found * 95
}
