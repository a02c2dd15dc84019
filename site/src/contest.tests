import ./example { larkhill_gold, morning_star, north_beacon, priorities, wrens_early }

test "the weights decide the winner" {
  expect winners(larkhill_gold, example.lots, priorities) == [0]
  expect winners(larkhill_gold, example.lots, priorities.moved(:cost, 10)) == [1]
  expect winners(larkhill_gold, example.lots, priorities.moved(:supply, 10)) == [2]
}

test "a lot that can't cover a batch loses even with the most points" {
  expect priorities.total(mark_lot(larkhill_gold, morning_star)) == 201.2
  expect priorities.total(mark_lot(larkhill_gold, wrens_early)) == 196.6
  expect winners(larkhill_gold, [morning_star, wrens_early], priorities) == [1]
}

test "nothing wins when no lot can cover a batch" {
  expect winners(larkhill_gold, [morning_star], priorities) == []
  expect winners(larkhill_gold, [], priorities) == []
}

test "lots that are level share the win" {
  expect winners(larkhill_gold, [wrens_early, north_beacon, wrens_early], priorities) == [0, 2]
}
