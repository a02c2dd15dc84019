// A plain model of the comparison, in whole numbers, which calls none of the page's own rules.
// Marks and totals are in tenths of a point.
import random { Rng }
import ./bench { Bench }
import ./example { larkhill_gold }
import ./hops { Aroma, Dollars, Kilos, Lot, Original, Percent }
import ./weights { Weights }

pub const criteria: List<Text> = ["citrus", "pine", "fruit", "earthiness", "cost", "supply"]

pub fn sliders(set: Weights) -> List<Int> {
  [set.citrus, set.pine, set.fruit, set.earth, set.cost, set.supply]
}

pub fn slid(setting: [Int], slider: Int, notch: Int) -> List<Int> {
  List.filled_by(6, at => if at == slider { notch } else { setting[at] })
}

pub fn grams_needed(original: Original, lot: Lot) -> Int {
  (original.dose.units * original.alpha.units + lot.alpha.units - 1) / lot.alpha.units
}

pub fn is_short(original: Original, lot: Lot) -> Bool {
  lot.stock.units < grams_needed(original, lot)
}

pub fn batches(original: Original, lot: Lot) -> Int {
  lot.stock.units * lot.alpha.units / original.alpha.units / original.dose.units
}

pub fn marks(original: Original, lot: Lot) -> List<Int> {
  grams = grams_needed(original, lot)
  usual = nearest(original.dose.units * original.price.units, 1000)
  cost = nearest(grams * lot.price.units, 1000)
  share = if cost == usual { 50 } else { nearest(50 * min(cost, usual), max(cost, usual)) }
  [
    100 - 20 * (lot.aroma.citrus - original.aroma.citrus).abs(),
    100 - 20 * (lot.aroma.pine - original.aroma.pine).abs(),
    100 - 20 * (lot.aroma.fruit - original.aroma.fruit).abs(),
    100 - 20 * (lot.aroma.earth - original.aroma.earth).abs(),
    if cost < usual { 100 - share } else { share },
    min(100, batches(original, lot) * 100 / original.batches_wanted),
  ]
}

fn nearest(top: Int, bottom: Int) -> Int { top / bottom + Int(2 * (top % bottom) >= bottom) }

pub fn total(original: Original, lot: Lot, setting: [Int]) -> Int {
  var sum = 0
  for at, mark in marks(original, lot) { sum += mark * setting[at] }

  sum
}

pub fn winners(given: Bench, setting: [Int]) -> List<Int> {
  var best = -1, found = List<Int>()
  for position, lot in given.lots.values() {
    if is_short(given.original, lot) { continue }
    points = total(given.original, lot, setting)
    if points > best {
      best = points
      found.clear()
    }

    if points == best { found.push(position) }
  }

  found
}

// Up to five lots, made from so few values that they often tie, or miss a batch by a gram. Benches
// that Stet draws by itself seldom do either. Their ids are out of order, as a save's may be.
pub fn close_bench(seed: u64) -> Bench {
  var rng = random.new(seed), lots = Map<Int, Lot>()
  for at, name in ["Ash", "Birch", "Cedar", "Damson", "Elm"][
    ..one_of(edit rng, [0, 1, 2, 3, 4, 5, 5, 5])
  ] {
    lots[20 - 3 * at] = Lot {
      name,
      alpha: Percent.units(one_of(edit rng, [710, 900, 900])),
      price: Dollars.units(one_of(edit rng, [1500, 3000, 3000])),
      stock: Kilos.units(one_of(edit rng, [2399, 2400, 3043, 30_000, 30_000])),
      aroma: Aroma {
        citrus: one_of(edit rng, [3, 4, 5]),
        pine: one_of(edit rng, [1, 2, 3]),
        fruit: one_of(edit rng, [1, 3, 5]),
        earth: one_of(edit rng, [2, 2, 5]),
      },
    }
  }

  notches: List<Int> = if rng.chance(0.3) { [0, 0, 1] } else { [0, 1, 2, 5, 9, 10] }
  drawn = List.filled_by(6, _ => one_of(edit rng, notches))
  weighted = Weights {
    citrus: drawn[0],
    pine: drawn[1],
    fruit: drawn[2],
    earth: drawn[3],
    cost: drawn[4],
    supply: drawn[5],
  }

  original = Original {
    ..larkhill_gold,
    price: Dollars.units(one_of(edit rng, [1200, 3000])),
    batches_wanted: one_of(edit rng, [1, 3, 20]),
    aroma: Aroma { ..larkhill_gold.aroma, earth: one_of(edit rng, [2, 5]) },
  }

  Bench { original, lots, weights: weighted }
}

fn one_of(edit rng: Rng, choices: [Int]) -> Int { choices[rng.below(choices.size)] }
