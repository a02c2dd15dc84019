// A plain model of the comparison, in whole numbers, which calls none of the page's own rules.
// Marks and totals are in tenths of a point.
import random { Rng }
import ./bench { Bench, Pairing }
import ./example { larkhill_gold }
import ./hops { Aroma, Dollars, Kilos, Lot, Original, Percent }
import ./weights { Weights }

pub const criteria: List<Text> = ["citrus", "pine", "fruit", "earthiness", "cost", "supply"]

pub fn sliders(set: Weights) -> List<Int> {
  [set.citrus, set.pine, set.fruit, set.earth, set.cost, set.supply]
}

pub fn slid(setting: [Int], slider: Int, notch: Int) -> List<Int> {
  List.filled_by(6, at => if at == slider { notch } else { setting[at] })
}

// A column is a list of these. A lot by itself has just one, at 100%.
pub data Ingredient { lot: Lot, percent: Int }

pub fn columns_of(given: Bench) -> List<List<Ingredient>> {
  var all = List<List<Ingredient>>()
  for _, lot in given.lots { all.push([Ingredient { lot, percent: 100 }]) }
  for _, pairing in given.blends {
    var column = List<Ingredient>()
    for id, lot in given.lots {
      if id == pairing.first { column.push(Ingredient { lot, percent: 10 * pairing.share }) }
      if id == pairing.second {
        column.push(Ingredient { lot, percent: 100 - 10 * pairing.share })
      }
    }

    all.push(column)
  }

  all
}

// The exact grams of one ingredient in a batch, as a fraction.
fn exact_grams(original: Original, column: [Ingredient], one: Ingredient) -> (Int, Int) {
  (
    original.dose.units * original.alpha.units * one.percent,
    column.sum(it => it.percent * it.lot.alpha.units),
  )
}

pub fn grams_needed(original: Original, column: [Ingredient], one: Ingredient) -> Int {
  (top, bottom) = exact_grams(original, column, one)
  (top + bottom - 1) / bottom
}

pub fn is_short(original: Original, column: [Ingredient]) -> Bool {
  column.any(one => one.lot.stock.units < grams_needed(original, column, one))
}

pub fn batches(original: Original, column: [Ingredient]) -> Int {
  allowed = column.map(one => {
    (top, bottom) = exact_grams(original, column, one)
    one.lot.stock.units * bottom / top
  })

  allowed.min() else panic("the column is empty")
}

pub fn cents(original: Original, column: [Ingredient]) -> Int {
  column.sum(one => nearest(grams_needed(original, column, one) * one.lot.price.units, 1000))
}

pub fn marks(original: Original, column: [Ingredient]) -> List<Int> {
  usual = nearest(original.dose.units * original.price.units, 1000)
  cost = cents(original, column)
  share = if cost == usual { 50 } else { nearest(50 * min(cost, usual), max(cost, usual)) }
  [
    100 - column.sum(it => it.percent * (it.lot.aroma.citrus - original.aroma.citrus)).abs() / 5,
    100 - column.sum(it => it.percent * (it.lot.aroma.pine - original.aroma.pine)).abs() / 5,
    100 - column.sum(it => it.percent * (it.lot.aroma.fruit - original.aroma.fruit)).abs() / 5,
    100 - column.sum(it => it.percent * (it.lot.aroma.earth - original.aroma.earth)).abs() / 5,
    if cost < usual { 100 - share } else { share },
    min(100, batches(original, column) * 100 / original.batches_wanted),
  ]
}

fn nearest(top: Int, bottom: Int) -> Int { top / bottom + Int(2 * (top % bottom) >= bottom) }

pub fn total(original: Original, column: [Ingredient], setting: [Int]) -> Int {
  var sum = 0
  for at, mark in marks(original, column) { sum += mark * setting[at] }

  sum
}

pub fn winners(given: Bench, setting: [Int]) -> List<Int> {
  var best = -1, found = List<Int>()
  for position, column in columns_of(given) {
    if is_short(given.original, column) { continue }
    points = total(given.original, column, setting)
    if points > best {
      best = points
      found.clear()
    }

    if points == best { found.push(position) }
  }

  found
}

// The positions that "Leaders only" shows: down to third place in the running, and all that are
// short.
pub fn staying(given: Bench) -> List<Int> {
  (original, all, setting) = (given.original, columns_of(given), sliders(given.weights))
  running = all.filter(column => not is_short(original, column))
  ranked = running.map(column => total(original, column, setting)).sorted().reversed()
  var found = List<Int>()
  for position, column in all {
    if ranked.size < 3
        or is_short(original, column)
        or total(original, column, setting) >= ranked[2] {
      found.push(position)
    }
  }

  found
}

// Up to five lots, made from so few values that they often tie, or miss a batch by a gram. Benches
// that Stet draws by itself seldom do either. Their ids are out of order, as a save's may be.
pub fn close_bench(seed: u64) -> Bench {
  var rng = random.new(seed), lots = Map<Int, Lot>()
  for at, name in ["Ash", "Birch", "Cedar", "Damson", "Elm"][
    ..one_of(edit rng, [0, 1, 2, 3, 4, 5, 5, 5])
  ] {
    lots[20 - 3 * at] = Lot {
      name,
      alpha: Percent.units(one_of(edit rng, [710, 900, 900])),
      price: Dollars.units(one_of(edit rng, [1500, 3000, 3000])),
      stock: Kilos.units(one_of(edit rng, [2399, 2400, 3043, 30_000, 30_000])),
      aroma: Aroma {
        citrus: one_of(edit rng, [3, 4, 5]),
        pine: one_of(edit rng, [1, 2, 3]),
        fruit: one_of(edit rng, [1, 3, 5]),
        earth: one_of(edit rng, [2, 2, 5]),
      },
    }
  }

  notches: List<Int> = if rng.chance(0.3) { [0, 0, 1] } else { [0, 1, 2, 5, 9, 10] }
  drawn = List.filled_by(6, _ => one_of(edit rng, notches))
  weighted = Weights {
    citrus: drawn[0],
    pine: drawn[1],
    fruit: drawn[2],
    earth: drawn[3],
    cost: drawn[4],
    supply: drawn[5],
  }

  original = Original {
    ..larkhill_gold,
    price: Dollars.units(one_of(edit rng, [1200, 3000])),
    batches_wanted: one_of(edit rng, [1, 3, 20]),
    aroma: Aroma { ..larkhill_gold.aroma, earth: one_of(edit rng, [2, 5]) },
  }

  Bench { original, lots, weights: weighted }
}

// A close bench with one to three blends, if it has the lots for them.
pub fn blended_bench(seed: u64) -> Bench {
  var rng = random.new(~seed), given = close_bench(seed)
  ids = given.lots.keys()
  if ids.size < 2 { return given }
  for _ in 0..=rng.below(2) {
    first = one_of(edit rng, ids)
    second = one_of(edit rng, ids.filter(id => id != first))
    pairing = Pairing { first, second, share: one_of(edit rng, [1, 3, 5, 5, 8, 9]) }
    given.add_blend(pairing)
    if given.blends.size == 1 and rng.chance(0.4) { given.add_blend(pairing) }
  }

  // Smaller stocks leave some of the blends short too.
  for _, edit lot in given.lots {
    if rng.chance(0.4) { lot.stock = Kilos.units(one_of(edit rng, [239, 1199, 1200])) }
  }

  given
}

pub fn one_of(edit rng: Rng, choices: [Int]) -> Int { choices[rng.below(choices.size)] }
