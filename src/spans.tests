fn span_of(weights: [Size], needed: Int, not_driven: [Int] = []) -> (Int, Int)? {
  builds = List.filled_by(weights.size, at => Candidate {
    weight: weights[at],
    has_evidence: not not_driven.has(at),
  })

  narrowest(builds, needed).map(span => (span.first, span.last))
}

test "a span is as narrow as its weight allows" {
  expect span_of([0, 2, 95, 3], 95) == (2, 2)
  expect span_of([0, 48, 1, 48, 3], 95) == (1, 3)
  expect span_of([0, 50, 44], 95) is none
  expect span_of([], 95) is none
}

test "of two as narrow, the heavier wins, and then the older" {
  expect span_of([0, 3, 93, 4], 95) == (2, 3)
  expect span_of([0, 3, 94, 3], 95) == (1, 2)
}

test "a build that wasn't driven is never cleared to make a span narrower" {
  expect span_of([0, 0, 25, 25, 25, 25, 0], 70, not_driven: [2, 3, 4]) == (2, 5)
  expect span_of([0, 50, 50], 40, not_driven: [0, 1, 2]) == (1, 2)
}
