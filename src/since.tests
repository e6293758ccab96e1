import ./samples { names, run }

test "a start needs a newer build, and driving from it on, though not its own" {
  kept = [run(2, :epoxy_full, 10, 0), run(4, :epoxy_full, 0, 0)]
  for at in 0..=2 { expect find_start(names[at], names, kept) == at }
  for at in 3..=4 {
    expect find_start(names[at], names, kept) fails BadStart.no_driving
  }

  expect find_start(names[5], names, kept) fails BadStart.newest
}

test "the newest build's driving is enough for any start but itself" {
  kept = [run(5, :epoxy_full, 10, 1)]
  expect find_start(names[4], names, kept) == 4
  expect find_start(names[5], names, kept) fails BadStart.newest
}

test "a start is matched by its exact spelling" {
  label = each("1.10-RC9", "1.10rc9", "1.10-rc", "1.9.0", "1.09")
  expect find_start(label, names, [run(5, :epoxy_full, 10, 1)]) fails BadStart.unknown
}
