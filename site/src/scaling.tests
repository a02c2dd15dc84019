import ./example { larkhill_gold, morning_star, north_beacon, old_friar }

test "half the alpha acid takes twice the hops" {
  expect amount_needed(larkhill_gold, old_friar) == 4.8
  expect batches_covered(larkhill_gold, old_friar) == 10
}

test "the lot that's cheaper by the kilogram can be dearer by the batch" {
  expect usual_cost(larkhill_gold) == 72
  expect batch_cost(larkhill_gold, old_friar) == 100.80
  expect batch_cost(larkhill_gold, north_beacon) == 54
}

test "an amount is rounded up to the gram, and its cost to the nearest cent" {
  // 216 g of acid at 7.1% is 3,042.25 g of hops.
  lot = Lot { ..old_friar, alpha: 7.1, price: 25 }
  expect amount_needed(larkhill_gold, lot) == 3.043
  expect batch_cost(larkhill_gold, lot) == 76.08
}

test "one gram decides whether a batch is covered" {
  expect batches_covered(larkhill_gold, Lot { ..morning_star, stock: 2.16 }) == 1
  expect batches_covered(larkhill_gold, Lot { ..morning_star, stock: 2.159 }) == 0
}

test "the most extreme figures still scale exactly" {
  original = Original { ..larkhill_gold, alpha: 100, dose: 500 }
  lot = Lot { ..old_friar, alpha: 0.1, price: 10_000 }
  expect amount_needed(original, lot) == 500_000
  expect batch_cost(original, lot) == 5_000_000_000
}

test "a stock with just the acid for three batches covers three" {
  // A batch takes 100 g of acid, and there are 300. The amount is 1⅔ kg, which shows as 1.667.
  original = Original { ..larkhill_gold, alpha: 10, dose: 1 }
  expect batches_covered(original, Lot { ..old_friar, alpha: 6, stock: 5 }) == 3
  expect batches_covered(original, Lot { ..old_friar, alpha: 6, stock: 4.999 }) == 2
}
