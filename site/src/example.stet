// The invented hops that a first visit shows. Each lot has a different lesson in it.
import ./bench { Bench }
import ./hops { Aroma, Lot, Original }
import ./weights { Weights }

pub const larkhill_gold = Original {
  name: "Larkhill Gold",
  alpha: 9,
  price: 30,
  dose: 2.4,
  batches_wanted: 8,
  aroma: Aroma { citrus: 4, pine: 2, fruit: 3, earth: 2 },
}

// It's close on the nose, but there isn't much of it.
pub const wrens_early = Lot {
  name: "Wren’s Early",
  alpha: 8,
  price: 34,
  stock: 12,
  aroma: Aroma { citrus: 4, pine: 2, fruit: 4, earth: 1 },
}

// It's dear by the kilogram, but so strong that it's the cheapest by the batch.
pub const north_beacon = Lot {
  name: "North Beacon",
  alpha: 14.4,
  price: 36,
  stock: 10,
  aroma: Aroma { citrus: 5, pine: 4, fruit: 2, earth: 2 },
}

// It's the cheapest by the kilogram, but so weak that it's the dearest by the batch.
pub const old_friar = Lot {
  name: "Old Friar",
  alpha: 4.5,
  price: 21,
  stock: 50,
  aroma: Aroma { citrus: 2, pine: 2, fruit: 3, earth: 4 },
}

// It's a perfect match, but there's too little for one batch.
pub const morning_star = Lot {
  name: "Morning Star",
  alpha: 10,
  price: 31,
  stock: 1.8,
  aroma: Aroma { citrus: 4, pine: 2, fruit: 3, earth: 2 },
}

pub const lots: List<Lot> = [wrens_early, north_beacon, old_friar, morning_star]
pub const priorities = Weights { citrus: 7, pine: 4, fruit: 4, earth: 3, cost: 4, supply: 3 }

pub fn example_bench() -> Bench {
  var filled = Bench { original: larkhill_gold, lots: Map(), weights: priorities }
  for lot in lots { filled.add_lot(lot) }

  filled
}
