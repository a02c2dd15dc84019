import ./example { priorities }

const even = Marks { citrus: 6, pine: 6, fruit: 6, earth: 6, cost: 6, supply: 6 }

test "the slider that gains the most is moved, until the challenger is past level" {
  // The challenger is 8 points behind, and gains 4 for each notch off pine.
  duel = Duel { defender: even, challenger: Marks { ..even, pine: 2, cost: 8 } }
  expect duel.nearest_overtaking(priorities) == priorities.moved(:pine, 1)
}

test "a second slider takes over when the first reaches its end" {
  duel = Duel { defender: even, challenger: Marks { ..even, citrus: 4, pine: 0, cost: 7 } }
  expect duel.nearest_overtaking(priorities) == priorities.moved(:pine, 0).moved(:citrus, 1)
}

test "a lot that's better at nothing never overtakes" {
  expect Duel { defender: even, challenger: even }.nearest_overtaking(priorities) is none
  worse = Marks { ..even, cost: 5.9 }
  expect Duel { defender: even, challenger: worse }.nearest_overtaking(priorities) is none
}
