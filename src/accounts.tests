import ./samples { Place, run }

test "each condition is used or left out, and the total is of those that are used" {
  all = series.by_condition([
    run(0, :epoxy_empty, 4, 1),
    run(0, :epoxy_full, 0.1, 2),
    run(2, :epoxy_full, 0.2, 3),
    run(1, :steel_full, 8, 5),
  ])

  sides = Sides {
    before: Tally { hours: 0.1, faults: 2 },
    after: Tally { hours: 0.2, faults: 3 },
    total: Tally { hours: 0.3, faults: 5 },
  }

  account = Account(all, 1)
  expect account.used == [Used { condition: Place.epoxy_full.condition(), sides }]
  expect account.used_total == sides
  expect account.left_out.map(line => (line.condition, line.side, line.total.faults))
    == [(Place.epoxy_empty.condition(), :before, 1), (Place.steel_full.condition(), :after, 5)]
}
