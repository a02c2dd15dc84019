// Two lots mixed by weight, and what one batch takes of each.
import ./hops { Intensity, Kilos, Lot, Note, Original, Steps }
import ./scaling { Amount, Cost, cost_of }

// A share is in tenths of the blend's weight.
pub type Share = Int where 1 <= it <= 9

// One more place than a lot's alpha acid has, so that an average needs no rounding.
pub type FinePercent = Decimal(3)
pub type BlendedAlpha = FinePercent where 0.1 <= it <= 100

// `position` is the lot's place on the bench.
pub data Part { position: Size, lot: Lot, share: Share }

pub data Blend { first: Part, second: Part } where first.share + second.share == 10

// The lot at `first` has `share`, and the one at `second` has the rest.
pub fn blend_of(lots: [Lot], first: Size, second: Size, share: Share) -> Blend {
  require first < lots.size and second < lots.size

  Blend {
    first: Part { position: first, lot: lots[first], share },
    second: Part { position: second, lot: lots[second], share: 10 - share },
  }
}

pub fn Blend.alpha(self) -> BlendedAlpha {
  claim result.units == acid_in_ten_grams(self)

  FinePercent.units(@first.share * @first.lot.alpha.units + @second.share * @second.lot.alpha.units)
}

pub fn Blend.score(self, note: Note) -> Intensity {
  // It's as far from the second lot's score toward the first's as the first's share.
  spec one = @first.lot.aroma.score(note)
  spec other = @second.lot.aroma.score(note)
  claim result.units == 10 * other + @first.share * (one - other)

  Steps.units(
    @first.share * @first.lot.aroma.score(note) + @second.share * @second.lot.aroma.score(note)
  )
}

// What's weighed out of one lot for a batch, how many batches its stock allows, and what that lacks
// of the first.
pub data Portion { part: Part, amount: Amount, cost: Cost, batches: Size, missing: Kilos }

// One batch of a blend. `covered` is how many the two stocks allow.
pub data Batch { first: Portion, second: Portion, amount: Amount, cost: Cost, covered: Size }

pub fn Blend.batch(self, original: Original) -> Batch {
  claim is_portion_of(original, self, @first, result.first)
  claim is_portion_of(original, self, @second, result.second)
  claim result.amount.units == result.first.amount.units + result.second.amount.units
  claim result.cost.units == result.first.cost.units + result.second.cost.units

  // The beer is never less bitter than it was: the two amounts bring all of the original's acid.
  claim result.first.amount.units * @first.lot.alpha.units
      + result.second.amount.units * @second.lot.alpha.units
    >= original.dose.units * original.alpha.units

  // The brewer is never promised a batch that either stock can't supply, or denied one that both
  // can.
  claim @can_make(original, result.covered) and not @can_make(original, result.covered + 1)
  claim (result.covered >= 1) == @can_make(original, 1)

  first = weigh_out(original, @first, @alpha())
  second = weigh_out(original, @second, @alpha())
  proof shares_bring_the_acid(original, self, first.amount, second.amount)
  (amount, cost) = (first.amount + second.amount, first.cost + second.cost)
  Batch { amount, cost, covered: min(first.batches, second.batches), first, second }
}

fn weigh_out(original: Original, part: Part, alpha: BlendedAlpha) -> Portion {
  // The exact amount is this many grams divided by the blend's alpha acid.
  needed = original.dose.units * original.alpha.units * part.share
  amount = Kilos.units(needed.ceil_div(alpha.units))
  Portion {
    part,
    amount,
    cost: cost_of(amount, part.lot.price),
    batches: part.lot.stock.units * alpha.units / needed,
    missing: if part.lot.stock < amount { amount - part.lot.stock } else { 0 },
  }
}

// The lots whose stocks allow the fewest batches. That's both, if they allow equally many.
pub fn Batch.first_to_run_out(self) -> List<Portion> {
  [@first, @second].filter(portion => portion.batches == @covered)
}

// The lots that haven't enough for one batch.
pub fn Batch.shortages(self) -> List<Portion> {
  [@first, @second].filter(portion => portion.missing > 0)
}

// Each amount is at least its share of the exact weight, so it brings at least its share of the
// acid.
proof fn shares_bring_the_acid(original: Original, blend: Blend, first: Amount, second: Amount) {
  spec acid = original.dose.units * original.alpha.units
  spec strength = acid_in_ten_grams(blend)
  spec (one, other) = (blend.first.lot.alpha.units, blend.second.lot.alpha.units)

  require first.units * strength >= acid * blend.first.share
  require second.units * strength >= acid * blend.second.share

  claim first.units * one + second.units * other >= acid

  prove (first.units * one + second.units * other) * strength >= acid * strength
}

pub spec fn Blend.can_make(self, original: Original, batches: Int) -> Bool {
  can_supply(original, self, @first, batches) and can_supply(original, self, @second, batches)
}

// Whether the lot's stock is at least its share of the exact weight of that many batches.
spec fn can_supply(original: Original, blend: Blend, part: Part, batches: Int) -> Bool {
  batches * (original.dose.units * original.alpha.units * part.share)
    <= part.lot.stock.units * acid_in_ten_grams(blend)
}

spec fn acid_in_ten_grams(blend: Blend) -> Int {
  blend.first.share * blend.first.lot.alpha.units
    + blend.second.share * blend.second.lot.alpha.units
}

// The amount is the lot's share of the exact weight, rounded up to the gram, and is priced to the
// nearest cent. Batches are counted before that rounding.
spec fn is_portion_of(original: Original, blend: Blend, part: Part, portion: Portion) -> Bool {
  (grams, strength) = (portion.amount.units, acid_in_ten_grams(blend))
  portion.part == part
    and (grams - 1) * strength
      < original.dose.units * original.alpha.units * part.share
      <= grams * strength
    and -500 < portion.cost.units * 1000 - grams * part.lot.price.units <= 500
    and can_supply(original, blend, part, portion.batches)
    and not can_supply(original, blend, part, portion.batches + 1)
    and portion.missing.units == max(0, grams - part.lot.stock.units)
}

pub proof fn the_right_lots_are_named(original: Original, blend: Blend) {
  spec batch = blend.batch(original)
  claim every portion in [batch.first, batch.second] {
    batch.shortages().has(portion) == not can_supply(original, blend, portion.part, 1)
  }

  claim every portion in [batch.first, batch.second] {
    batch.first_to_run_out().has(portion)
      == not can_supply(original, blend, portion.part, batch.covered + 1)
  }

  prove every portion in [batch.first, batch.second] {
    can_supply(original, blend, portion.part, batch.covered + 1)
      == (batch.covered < portion.batches)
  } by {
    supplies_just_its_batches(original, blend, portion, batch.covered)
  }

  // The first claim takes a long search without this.
  prove every portion in [batch.first, batch.second] {
    can_supply(original, blend, portion.part, 1) == (portion.missing == 0)
  }
}

proof fn supplies_just_its_batches(original: Original, blend: Blend, portion: Portion, made: Size) {
  require can_supply(original, blend, portion.part, portion.batches)
  require not can_supply(original, blend, portion.part, portion.batches + 1)
  claim can_supply(original, blend, portion.part, made + 1) == (made < portion.batches)
}
