// Scales a lot to the amount that would bitter a batch as the original did.
import ./hops { Dollars, Kilos, Lot, Original, Price }

// The most is the largest dose of the strongest hop, made up with the weakest.
pub type Amount = Kilos where 0.001 <= it <= 500_000
pub type Cost = Dollars where 0 <= it <= 5_000_000_000

// How much of the lot one batch needs.
pub fn amount_needed(original: Original, lot: Lot) -> Amount {
  // It supplies all of the original's acid, and one gram less wouldn't.
  spec acid = original.dose.units * original.alpha.units
  claim result.units * lot.alpha.units >= acid
  claim (result.units - 1) * lot.alpha.units < acid

  Kilos.units((original.dose.units * original.alpha.units).ceil_div(lot.alpha.units))
}

// How many whole batches the lot's stock would make. They're counted by acid, since the amount is
// rounded up, and over several batches that could lose one.
pub fn batches_covered(original: Original, lot: Lot) -> Size {
  // The brewer is never promised a batch that the stock hasn't the acid for, or denied one that it
  // has.
  spec acid = original.dose.units * original.alpha.units
  claim result * acid <= lot.stock.units * lot.alpha.units < (result + 1) * acid
  claim (result >= 1) == has_acid_for_a_batch(original, lot)

  // It agrees with the amount that's shown, to within a gram for each batch.
  spec grams = amount_needed(original, lot).units
  claim result * (grams - 1) <= lot.stock.units < (result + 1) * grams

  (lot.stock.units * lot.alpha.units) / (original.dose.units * original.alpha.units)
}

pub spec fn has_acid_for_a_batch(original: Original, lot: Lot) -> Bool {
  lot.stock.units * lot.alpha.units >= original.dose.units * original.alpha.units
}

// What one batch would cost with this lot.
pub fn batch_cost(original: Original, lot: Lot) -> Cost {
  // It's the price of the scaled amount, to the nearest cent.
  claim -500 < result.units * 1000 - amount_needed(original, lot).units * lot.price.units <= 500

  cost_of(amount_needed(original, lot), lot.price)
}

// What one batch cost with the original.
pub fn usual_cost(original: Original) -> Cost {
  claim -500 < result.units * 1000 - original.dose.units * original.price.units <= 500

  cost_of(original.dose, original.price)
}

pub fn cost_of(amount: Amount, price: Price) -> Cost {
  Dollars.units((amount.units * price.units + 500) / 1000)
}

pub proof fn a_stronger_lot_goes_further(original: Original, strong: Lot, weak: Lot) {
  claim if strong.alpha >= weak.alpha {
    amount_needed(original, strong) <= amount_needed(original, weak)
  }

  claim if strong.alpha >= weak.alpha and strong.price <= weak.price {
    batch_cost(original, strong) <= batch_cost(original, weak)
  }

  claim if strong.alpha >= weak.alpha and strong.stock >= weak.stock {
    batches_covered(original, strong) >= batches_covered(original, weak)
  }
}
