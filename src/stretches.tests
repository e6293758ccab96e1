import random
import ./plain_stretches { PlainStretch }
import ./samples { Place, Sample, build_count, drive, history, run }

// Draws a patchy history whose rate mostly falls, so that it's often cut several times.
fn falling_history(edit rng: random.Rng, count: Size) -> List<Run> {
  var runs = List<Run>(), level = 100.0
  for build in 0..count {
    level *= [0.3, 0.5, 1.0, 1.0, 1.5][rng.below(5)]
    for place in Place.all {
      if rng.chance(0.5) {
        runs.push(drive(edit rng, build, place, 100, place.per_hour * level))
      }
    }
  }

  rng.shuffle(edit runs)
  runs
}

// Returns how many stretches there are.
fn expect_plain_division(runs: [Run], count: Size, start: Size) -> Size {
  whole = PlainStretch { first: 0, size: count, runs }.since(start)
  shown = whole.reported()
  expected: List<PlainStretch> = if shown.size == whole.size { [whole] } else { whole.cut_up() }

  division = Division(runs, count, start)
  expect division.stretches.map(one => (one.span.first, one.span.size(), one.has_suspects))
    == expected.map(one => (one.first, Int(one.size), one.has_suspects()))
  expect division.stretches[division.reported].span.first == shown.first
  expect division.verdict.finding == Finding(shown.runs, shown.size)
  expected.size
}

test "the stretches, and the one that's reported, match a plain model's" {
  var rng = random.new(1), most_stretches = 0
  for _ in 0..150 {
    count = rng.between(2, 20)
    runs = falling_history(edit rng, count)
    most_stretches = max(most_stretches, expect_plain_division(runs, count, 0))
  }

  expect most_stretches >= 6
}

test "the builds from a later start are divided as if there were no others" {
  var rng = random.new(4), most_stretches = 0
  for _ in 0..150 {
    count = rng.between(3, 20)
    runs = falling_history(edit rng, count)
    start = rng.between(1, count - 2)
    most_stretches = max(most_stretches, expect_plain_division(runs, count, start))
  }

  expect most_stretches >= 4
}

test "a build that wasn't driven makes only the newest stretch worth reporting" {
  runs: List<Run> = [
    run(0, :epoxy_full, 100, 100),
    run(1, :epoxy_full, 100, 100),
    run(2, :epoxy_full, 100, 2),
    run(2, :steel_full, 100, 2),
    run(3, :epoxy_full, 0, 0),
  ]

  division = Division(runs, 4)
  expect division.stretches.map(one => one.span.first) == [0, 2] and division.reported == 1

  longer = Division(runs + [run(4, :epoxy_full, 1000, 0)], 5)
  expect longer.stretches.map(one => one.span.first) == [0, 2, 4] and longer.reported == 0
}

test "cutting blames nobody if no condition's rate ever goes up" (
  samples: List<Sample>,
  drops: [u8; build_count],
) {
  runs = samples.map(sample => sample.steady_run(drops[sample.build..].sum(drop => Int(drop))))
  expect Division(runs, build_count).stretches.all(one => not one.has_suspects)
}

test "with no change, under 5% of histories are cut, and under 5% blame a build" {
  var rng = random.new(2), cut = 0, blamed = 0
  for _ in 0..400 {
    division = Division(history(edit rng, 12, 0, 1.0), 12)
    if division.stretches.size > 1 { cut += 1 }
    if division.verdict.suspects is not none { blamed += 1 }
  }

  expect cut < 20 and blamed < 20
}

test "with just a fourfold fall, under 5% of histories blame a build" {
  var rng = random.new(3), blamed = 0
  for _ in 0..400 {
    mended = rng.between(1, 11)
    if Division(history(edit rng, 12, mended, 0.25), 12).verdict.suspects is not none {
      blamed += 1
    }
  }

  expect blamed < 20
}
