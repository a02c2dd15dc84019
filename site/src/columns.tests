import ./example { example_bench, wrens_early }
import ./hops { Lot }

test "each lot's standing is measured from the winner, and not from a lot that's short" {
  standings = lay_out(example_bench()).map(column => column.standing)
  expect standings == [:wins, :behind(7.3), :behind(12.2), :short(0.36)]
}

test "lots that share the win are both tied" {
  var twins = example_bench()
  twins.add_lot(wrens_early)
  expect lay_out(twins).filter(column => column.standing == :tied).map(column => column.id)
    == [1, 5]
}

test "of two lots with the same acid in stock and the same aroma, the cheaper wins" {
  var pair = Bench { ..example_bench(), lots: Map() }
  (pair.original.alpha, pair.original.dose, pair.original.batches_wanted) = (10, 1, 3)
  pair.add_lot(Lot { ..wrens_early, alpha: 10, stock: 3, price: 30 })  // A batch costs $30.
  pair.add_lot(Lot { ..wrens_early, alpha: 6, stock: 5, price: 12 })   // A batch costs $20.
  expect lay_out(pair).map(column => column.is_winning()) == [false, true]
}
