import ./example { example_bench, wrens_early }

test "each lot's standing is measured from the winner, and not from a lot that's short" {
  standings = lay_out(example_bench()).map(column => column.standing)
  expect standings == [:wins, :behind(7.3), :behind(12.2), :short(0.36)]
}

test "lots that share the lead are both tied" {
  var twins = example_bench()
  twins.add_lot(wrens_early)
  expect lay_out(twins).filter(column => column.standing == :tied).map(column => column.id)
    == [1, 5]
}
