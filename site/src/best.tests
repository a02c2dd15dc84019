import ./bench { Bench }
import ./by_hand { Ingredient, blended_bench, sliders }
import ./example { larkhill_gold, morning_star, north_beacon, old_friar, priorities, wrens_early }

const twin = Lot { ..morning_star, alpha: 9, price: 30, stock: 1.5 }

test "of two blends with the highest total, the cheaper is best" {
  expect best_blend(larkhill_gold, example.lots, priorities)
    == Offer { first: 0, second: 1, share: 5, total: 213.2, cost: 67.55 }
  expect offer(larkhill_gold, priorities, blend_of(example.lots, 0, 1, 6))
    == Offer { first: 0, second: 1, share: 6, total: 213.2, cost: 71.23 }
}

test "at one cost, the earlier letters are best, and then the larger first share" {
  expect best_blend(larkhill_gold, [twin, twin, twin], priorities)
    == Offer { first: 0, second: 1, share: 6, total: 203.6, cost: 72 }
}

test "A with D has earlier letters than B with C" {
  lots = [(5, 2), (4, 3), (4, 1), (3, 2)].map(((citrus, pine)) => Lot {
    ..twin,
    aroma: hops.Aroma { ..twin.aroma, citrus, pine },
  })

  expect best_blend(larkhill_gold, lots, priorities)
    == Offer { first: 0, second: 3, share: 5, total: 203.6, cost: 72 }
}

test "there's no best blend without two lots that cover a batch between them" {
  little = Lot { ..twin, stock: 1 }
  expect best_blend(larkhill_gold, [little, little, little], priorities) is none
  expect best_blend(larkhill_gold, [old_friar], priorities) is none
  expect best_blend(larkhill_gold, [], priorities) is none
}

test "the best single lot is one that's in the running" {
  expect best_lot(larkhill_gold, [morning_star, north_beacon, wrens_early], priorities)
    == (2, 196.6)
  expect best_lot(larkhill_gold, [morning_star], priorities) is none
}

test "on any bench, the best blend is the plain model's" (given: Bench) { check_best(given) }

test "on close benches, the best blend is the plain model's" {
  for seed in 0..500 { check_best(blended_bench(u64(seed))) }
}

// The model tries them in the order that the last ties go in, and keeps the first of equals.
fn check_best(given: Bench) {
  (original, lots) = (given.original, given.lots.values())
  var expected = List<Int>(), most = -1, cheapest = 0
  for first in 0..lots.size {
    for second in first + 1..lots.size {
      for percent in [90, 80, 70, 60, 50, 40, 30, 20, 10] {
        column = [
          Ingredient { lot: lots[first], percent },
          Ingredient { lot: lots[second], percent: 100 - percent },
        ]
        if by_hand.is_short(original, column) { continue }
        total = by_hand.total(original, column, sliders(given.weights))
        cents = by_hand.cents(original, column)
        if total > most or (total == most and cents < cheapest) {
          (most, cheapest) = (total, cents)
          expected = [first, second, percent]
        }
      }
    }
  }

  match best_blend(original, lots, given.weights) {
    some(found) => expect expected == [Int(found.first), found.second, 10 * found.share]
    none => expect expected.is_empty()
  }
}
