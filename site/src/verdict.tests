import ./example { example_bench, morning_star, north_beacon, old_friar, priorities, wrens_early }
import ./hops { Aroma, Lot }

const opening = "The smallest change that gives a different winner is"
const no_change = "No change of priorities would give a different winner:"

fn verdict_on(lots: [Lot], weighted: Weights = priorities) -> Verdict {
  var filled = Bench { ..example_bench(), lots: Map(), weights: weighted }
  for lot in lots { filled.add_lot(lot) }

  judge(filled)
}

test "a change that takes two sliders names both" {
  // It's 37 points behind. Dropping pine makes up 24, and each notch of supply another 5.
  rough = Lot {
    ..wrens_early,
    name: "Rough",
    stock: 50,
    aroma: Aroma { citrus: 2, pine: 5, fruit: 4, earth: 1 },
  }

  expect verdict_on([wrens_early, rough]).sentence
    == "{opening} 7 notches: lower the pine weight from 4 to 0 and raise the supply weight from 3 to 6, and Rough wins."
}

test "a tie is called a tie, and the sentence says how to break it" {
  swapped = Lot {
    ..wrens_early,
    name: "Wren’s Late",
    aroma: Aroma { citrus: 4, pine: 3, fruit: 3, earth: 1 },
  }

  found = verdict_on([wrens_early, swapped])
  expect found.headline == "Wren’s Early and Wren’s Late tie for first."
  expect found.sentence
    == "{opening} 1 notch: lower the pine weight from 4 to 3, and Wren’s Late wins."
}

test "lots of one name are told apart, and may take the lead together" {
  sentence = verdict_on([wrens_early, north_beacon, north_beacon]).sentence
  expect sentence.ends_with("and North Beacon (lot B) and North Beacon (lot C) share the win.")
}

test "with every weight at zero, one notch picks a winner" {
  nothing = Weights { citrus: 0, pine: 0, fruit: 0, earth: 0, cost: 0, supply: 0 }
  found = verdict_on([old_friar, wrens_early], weighted: nothing)
  expect found.headline == "With every weight at zero, it’s a tie."
  expect found.sentence
    == "{opening} 1 notch: raise the citrus weight from 0 to 1, and Wren’s Early wins."
}

test "when nothing would change the winner, the sentence says why" {
  alone = verdict_on([morning_star, old_friar])
  expect alone.headline == "Old Friar is the best stand-in."
  expect alone.sentence == "{no_change} no other lot can cover a batch."

  outclassed = verdict_on([old_friar, Lot { ..old_friar, name: "Dear Friar", price: 40 }])
  expect outclassed.sentence
    == "{no_change} no other lot that covers a batch has a better mark for anything."
  expect outclassed.suggestion is none
}

test "there may be no winner" {
  expect verdict_on([morning_star]).headline == "No lot can cover one batch."
  expect verdict_on([]).headline == "There’s nothing to compare yet."
}

test "on any bench, following the suggestion takes the stamp off a winner" (given: Bench) {
  changed = judge(given).suggestion else return
  (before, after) = (columns.lay_out(given), columns.lay_out(Bench { ..given, weights: changed }))
  expect before.any(column => column.is_winning() and not after[column.position].is_winning())
}
