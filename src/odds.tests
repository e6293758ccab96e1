import ./tally { Hours }

fn versus(hours: Hours, faults: Int, peer_hours: Hours, peer_faults: Int) -> Comparison {
  Comparison {
    own: Tally { hours, faults },
    peers: Tally { hours: peer_hours, faults: peer_faults },
  }
}

test "odds are multiplied over the groups" {
  // These are (5/3)^9 = 99.2, and 5/9.
  (worse, alike) = (versus(100, 9, 100, 0), versus(7.5, 1, 7.5, 1))
  expect reach([worse], 99) and not reach([worse], 100)
  expect reach([worse, alike], 55) and not reach([worse, alike], 56)
  expect not reach([], 20)
}

test "odds that equal the bar reach it, and the least that's short of it doesn't" {
  // A sixteenth of the hours gives 4 for each fault, and a quarter gives 2.5.
  (fours, hours) = (each(2..12), Hours(each(1, 7, 100_000_000_000)))
  bar = 4.pow(fours) * 5 / 2
  quarter = versus(25, 1, 75, 0)
  expect reach([versus(hours, fours, hours * 15, 0), quarter], bar)
  expect not reach([versus(hours, fours, hours * 15 - 0.000001, 0), quarter], bar)
}

type Amount = Int where 1 <= it <= 40

test "the logs agree with exact odds" (drawn: List<[Amount; 4]>, robots: Amount) {
  comparisons = drawn.map(each => versus(Hours(each[0]), each[1] - 1, Hours(each[2]), each[3] / 4))
  expect reach(comparisons, 20 * robots) == reach_exactly(comparisons, 20 * robots)
}

test "the largest counts are weighed" {
  most = 9_000_000_000_000_000_000
  expect reach([versus(0.000001, most, 9_000_000_000_000, 1)], 40)
  expect not reach([versus(9_000_000_000_000, 1, 0.000001, most)], 40)
  expect expected_tenths([versus(9_000_000_000_000, 1, 0.000001, most)]).decimal()
    == "81" + "0".repeat(37)
}

test "the peers' rates are summed, and then rounded to the nearest tenth, with a half going up" {
  expect expected_tenths([versus(100, 9, 100, 0)]).to_int() == 0
  expect expected_tenths([versus(100, 9, 300, 34)]).to_int() == 113
  expect expected_tenths([versus(100, 9, 400, 1)]).to_int() == 3
  expect expected_tenths([versus(99.999999, 9, 400, 1)]).to_int() == 2
  expect expected_tenths(List.filled(3, versus(1, 9, 12, 1))).to_int() == 3
}
