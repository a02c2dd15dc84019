import ./blending { blend_of }
import ./example { larkhill_gold, north_beacon }
import ./hops { Aroma, Steps }

test "too much of a note loses as much as too little" {
  expect [0, 1, 2, 3, 4, 5].map(sniffed => aroma_mark(3, Steps(sniffed))) == [4, 6, 8, 10, 8, 6]
}

test "cost is marked against the usual cost" {
  expect cost_mark(72, 0) == 10
  expect cost_mark(72, 36) == 7.5
  expect cost_mark(72, 72) == 5
  expect cost_mark(72, 144) == 2.5
  expect cost_mark(72, 216) == 1.7
  expect cost_mark(0, 0) == 5
}

test "supply counts up to the batches wanted, and no further" {
  expect supply_mark(8, 0) == 0
  expect supply_mark(8, 3) == 3.7
  expect supply_mark(8, 8) == 10
  expect supply_mark(8, 80) == 10
  expect supply_mark(999, 998) == 9.9
}

test "each criterion is marked from its own figures" {
  // A batch takes 1.5 kg, so it costs $54 against $72, and the stock makes 6 of the 8 batches.
  lot = Lot { ..north_beacon, aroma: Aroma { citrus: 5, pine: 4, fruit: 0, earth: 2 } }
  marks = marks_for(larkhill_gold, :lot(lot))
  expect Criterion.all.map(criterion => marks.of(criterion)) == [8, 6, 4, 10, 6.2, 7.5]
}

test "0.3 of a step loses 0.6" {
  expect aroma_mark(3, 3.3) == 9.4 and aroma_mark(3, 2.7) == 9.4
}

test "a blend is marked from its own figures" {
  marks = marks_for(larkhill_gold, :blend(blend_of(example.lots, 0, 1, 5)))
  expect Criterion.all.map(criterion => marks.of(criterion)) == [9, 8, 10, 9, 5.3, 10]
}
