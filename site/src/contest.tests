import ./blending { blend_of }
import ./candidates { unblended }
import ./example { larkhill_gold, morning_star, north_beacon, priorities, wrens_early }

test "the weights decide the winner" {
  expect winners(larkhill_gold, unblended(example.lots), priorities) == [0]
  expect winners(larkhill_gold, unblended(example.lots), priorities.moved(:cost, 10)) == [1]
  expect winners(larkhill_gold, unblended(example.lots), priorities.moved(:supply, 10)) == [2]
}

test "a lot that can't cover a batch loses even with the most points" {
  expect priorities.total(marks_for(larkhill_gold, :lot(morning_star))) == 201.2
  expect priorities.total(marks_for(larkhill_gold, :lot(wrens_early))) == 196.6
  expect winners(larkhill_gold, unblended([morning_star, wrens_early]), priorities) == [1]
}

test "nothing wins when no lot can cover a batch" {
  expect winners(larkhill_gold, unblended([morning_star]), priorities) == []
  expect winners(larkhill_gold, [], priorities) == []
}

test "lots that are level share the win" {
  expect winners(larkhill_gold, unblended([wrens_early, north_beacon, wrens_early]), priorities)
    == [0, 2]
}

test "a short lot may be part of a winning blend, unless the blend is short too" {
  alone = unblended(example.lots)
  (enough, too_little) = (
    Candidate.blend(blend_of(example.lots, 0, 3, 2)),
    Candidate.blend(blend_of(example.lots, 0, 3, 1)),
  )
  expect winners(larkhill_gold, alone + [enough], priorities) == [4]
  expect priorities.total(marks_for(larkhill_gold, too_little)) == 199.4
  expect winners(larkhill_gold, alone + [too_little], priorities) == [0]
}
