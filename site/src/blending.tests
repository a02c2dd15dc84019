import ./example { larkhill_gold, lots, old_friar }

test "alpha acid and scores are averaged by the shares, with no rounding" {
  even = blend_of(lots, 0, 1, 5)
  expect even.alpha() == 11.2
  expect Note.all.map(note => even.score(note)) == [4.5, 3, 3, 1.5]

  uneven = blend_of([Lot { ..old_friar, alpha: 4.51 }, lots[1]], 0, 1, 3)
  expect uneven.alpha() == 11.433
  expect Note.all.map(note => uneven.score(note)) == [4.1, 3.4, 2.3, 2.6]
}

test "each amount is rounded up and priced by itself, and the batch is their sum" {
  batch = blend_of(lots, 0, 1, 5).batch(larkhill_gold)
  expect batch.first.amount == 0.965 and batch.second.amount == 0.965 and batch.amount == 1.93
  expect batch.first.cost == 32.81 and batch.second.cost == 34.74 and batch.cost == 67.55
  expect batch.covered == 10
}

test "batches are counted before the amounts are rounded" {
  original = Original { ..larkhill_gold, alpha: 10, dose: 1 }
  (ash, birch) =
    (Lot { ..old_friar, alpha: 4, stock: 2.5 }, Lot { ..old_friar, alpha: 8, stock: 2.5 })
  batch = blend_of([ash, birch], 0, 1, 5).batch(original)
  expect batch.first.amount == 0.834 and batch.covered == 3 and batch.first_to_run_out().size == 2

  less = blend_of([ash, Lot { ..birch, stock: 2.499 }], 0, 1, 5).batch(original)
  expect less.covered == 2 and less.first_to_run_out() == [less.second]
}

test "only a lot that lacks its amount is short" {
  expect blend_of(lots, 0, 3, 2).batch(larkhill_gold).shortages().is_empty()
  batch = blend_of(lots, 0, 3, 1).batch(larkhill_gold)
  expect batch.covered == 0 and batch.shortages() == [batch.second]
  expect batch.second.missing == 0.184
}

test "the most extreme figures still blend exactly" {
  (weak, strong) = (
    Lot { ..old_friar, alpha: 0.1, price: 10_000 },
    Lot { ..old_friar, alpha: 100, stock: 100_000 },
  )
  most = blend_of([weak, weak], 0, 1, 9).batch(Original { ..larkhill_gold, alpha: 100, dose: 500 })
  expect most.amount == 500_000 and most.cost == 5_000_000_000

  least =
    blend_of([strong, strong], 0, 1, 5).batch(Original { ..larkhill_gold, alpha: 0.1, dose: 0.001 })
  expect least.amount == 0.002 and least.covered == 200_000_000_000
}
