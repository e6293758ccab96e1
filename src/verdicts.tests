import random
import ./plain_stretches { PlainStretch }
import ./samples { Place, run }
import ./series { Run }
import ./tally { Hours }

// Faults rise at `middle - gap` on one floor and at `middle + gap` on another, so that `middle`
// scores highest. The builds in `steady` get evidence from a third, where nothing changes.
fn two_rises(middle: Size, gap: Size, steady: [Size]) -> List<Run> {
  rising: List<Run> = [
    run(middle - gap - 1, :epoxy_full, 1000, 20),
    run(middle - gap, :epoxy_full, 50, 5),
    run(middle, :epoxy_full, 1000, 100),
    run(middle - 1, :steel_full, 1000, 20),
    run(middle + gap - 1, :steel_full, 50, 1),
    run(middle + gap, :steel_full, 1000, 100),
  ]

  rising + steady.map(build => run(build, :epoxy_empty, 1, 1))
}

test "each widening is twice the last" {
  (gap, added) = each((1, 1), (2, 3), (3, 3), (4, 7), (7, 7), (8, 15))
  finding = Finding(two_rises(20, gap, List.filled_by(40, at => at)), 40)
  expect finding.narrowest == Span { first: 20, last: 20 }
  expect find_suspects(finding) == Span { first: 20 - added, last: 20 + added }
}

test "a span never takes in the oldest build, or passes the newest" {
  (middle, first, last) = each((5, 1, 12), (15, 8, 19))
  expect find_suspects(Finding(two_rises(middle, 4, List.filled_by(20, at => at)), 20))
    == Span { first, last }
}

test "each end goes on past builds with no evidence" {
  // One build more at each end leads on to 11 and 29, and then two more to 6 and 34.
  expect find_suspects(Finding(two_rises(20, 10, [5, 34]), 40)) == Span { first: 6, last: 34 }
}

test "the suspects match a plain model's, and favor a rise by themselves" {
  var rng = random.new(1), widened_count = 0
  for _ in 0..300 {
    gap = rng.between(1, 8)
    middle = gap + rng.between(1, 8)
    count = middle + gap + rng.between(1, 8)
    var runs = two_rises(middle, gap, List.filled_by(rng.below(count), _ => rng.below(count)))
    for _ in 0..rng.below(4) {
      place = Place.all[rng.below(Place.all.size)]
      runs.push(run(rng.below(count), place, Hours(rng.between(1, 100)), rng.below(8)))
    }

    (finding, plain) = (Finding(runs, count), PlainStretch { first: 0, size: count, runs })
    expect find_suspects(finding) == plain.suspects()
    span = find_suspects(finding) else continue
    expect plain.part(span.first - 1, span.last + 1).chance_of_a_rise() > 0.5
    if finding.narrowest != span { widened_count += 1 }
  }

  expect widened_count >= 150
}
