// Marks a lot or a blend out of ten on each criterion. A mark depends only on it and the original,
// so neither a weight nor a rival can change it.
import ./candidates { Candidate }
import ./hops { BatchesWanted, Intensity, Lot, Note, Original, Score }
import ./scaling { Cost, usual_cost }

pub type Points = Decimal(1)
pub type Mark = Points where 0 <= it <= 10

pub table Criterion | label: Str {
  citrus            | "Citrus"
  pine              | "Pine"
  fruit             | "Fruit"
  earth             | "Earthiness"
  cost              | "Cost"
  supply            | "Supply"
}

pub data Marks { citrus: Mark, pine: Mark, fruit: Mark, earth: Mark, cost: Mark, supply: Mark }

pub fn Marks.of(self, criterion: Criterion) -> Mark {
  match criterion {
    :citrus => @citrus
    :pine => @pine
    :fruit => @fruit
    :earth => @earth
    :cost => @cost
    :supply => @supply
  }
}

pub fn marks_for(original: Original, hop: Candidate) -> Marks {
  // Each aroma mark comes from its own note. Cost and supply come from the scaled amount.
  claim result.of(:citrus) == aroma_mark(original.aroma.citrus, hop.score(:citrus))
  claim result.of(:pine) == aroma_mark(original.aroma.pine, hop.score(:pine))
  claim result.of(:fruit) == aroma_mark(original.aroma.fruit, hop.score(:fruit))
  claim result.of(:earth) == aroma_mark(original.aroma.earth, hop.score(:earth))
  claim result.of(:cost) == cost_mark(usual_cost(original), hop.cost(original))
  claim result.of(:supply) == supply_mark(original.batches_wanted, hop.batches(original))

  claim if hop is :lot(lot) and lot.aroma == original.aroma {
    result.citrus == 10 and result.pine == 10 and result.fruit == 10 and result.earth == 10
  }

  // A low price by the kilogram never hides a batch that's dearer than usual.
  claim if hop.cost(original) > usual_cost(original) { result.cost <= 5 }

  Marks {
    citrus: aroma_mark(original.aroma.citrus, hop.score(:citrus)),
    pine: aroma_mark(original.aroma.pine, hop.score(:pine)),
    fruit: aroma_mark(original.aroma.fruit, hop.score(:fruit)),
    earth: aroma_mark(original.aroma.earth, hop.score(:earth)),
    cost: cost_mark(usual_cost(original), hop.cost(original)),
    supply: supply_mark(original.batches_wanted, hop.batches(original)),
  }
}

// A match earns 10, and each step away from it loses 2. Part of a step loses that part of 2.
pub fn aroma_mark(usual: Score, sniffed: Intensity) -> Mark {
  spec target = 10 * usual
  claim (result == 10) == (sniffed.units == target)
  claim result.units == 100 - 2 * (max(target, sniffed.units) - min(target, sniffed.units))

  Points.units(100 - 2 * (sniffed.units - 10 * usual).abs())
}

// The usual cost earns 5. The other 5 are gained or lost by the difference, as a share of the
// dearer of the two, so half the cost earns 7.5 and double earns 2.5.
pub fn cost_mark(usual: Cost, cost: Cost) -> Mark {
  claim if cost <= usual { result >= 5 }
  claim if cost >= usual { result <= 5 }

  // It's 5 + 5 × saving ÷ dearer, to the nearest tenth. From halfway, it goes toward 5.
  spec saving = usual.units - cost.units
  spec dearer = max(usual.units, cost.units)
  claim 2 * ((result.units - 50) * dearer - 50 * saving).abs() <= dearer
  claim if dearer > 0 {
    2 * (result.units - 50).abs() * dearer < 100 * saving.abs() + dearer
  }

  if cost == usual { return 5 }
  if cost < usual { 10 - share_of_five(cost, usual) } else { share_of_five(usual, cost) }
}

// It's rounded to the nearest tenth.
fn share_of_five(part: Cost, whole: Cost) -> Mark {
  require part < whole

  Points.units((100 * part.units + whole.units) / (2 * whole.units))
}

// Covering every batch that's wanted earns 10, and any more earns nothing extra. The mark is
// rounded down, so that a candidate which falls short never looks as if it didn't.
pub fn supply_mark(wanted: BatchesWanted, covered: Size) -> Mark {
  claim (result == 10) == (covered >= wanted)
  claim if covered < wanted {
    result.units * wanted <= 100 * covered < (result.units + 1) * wanted
  }

  Points.units(100 * min(covered, wanted) / wanted)
}

pub proof fn only_closeness_counts(usual: Score, a: Intensity, b: Intensity) {
  spec (a_off, b_off) = ((a.units - 10 * usual).abs(), (b.units - 10 * usual).abs())
  claim if a_off == b_off { aroma_mark(usual, a) == aroma_mark(usual, b) }
  claim if a_off < b_off { aroma_mark(usual, a) > aroma_mark(usual, b) }
}

pub proof fn cheaper_is_never_worse(usual: Cost, cheaper: Cost, dearer: Cost) {
  claim if cheaper <= dearer { cost_mark(usual, cheaper) >= cost_mark(usual, dearer) }
}

pub proof fn more_batches_are_never_worse(wanted: BatchesWanted, fewer: Size, more: Size) {
  claim if fewer <= more { supply_mark(wanted, fewer) <= supply_mark(wanted, more) }
}

// Of two candidates, the one that's closer on a note has the better mark for it, whichever way each
// is off.
pub proof fn the_closer_candidate_is_marked_higher(
  original: Original,
  a: Candidate,
  b: Candidate,
  note: Note,
) {
  spec usual = 10 * original.aroma.score(note)
  spec (a_off, b_off) = ((a.score(note).units - usual).abs(), (b.score(note).units - usual).abs())
  spec row = criterion_for(note)
  claim row.label == note.label
  claim (marks_for(original, a).of(row) > marks_for(original, b).of(row)) == (a_off < b_off)
}

// Rounding never marks a lot down for being stronger, cheaper by the kilogram or more plentiful.
pub proof fn the_better_buy_is_never_marked_lower(original: Original, better: Lot, worse: Lot) {
  spec (high, low) = (marks_for(original, :lot(better)), marks_for(original, :lot(worse)))
  claim if better.alpha >= worse.alpha and better.price <= worse.price {
    high.of(:cost) >= low.of(:cost)
  }

  claim if better.alpha >= worse.alpha and better.stock >= worse.stock {
    high.of(:supply) >= low.of(:supply)
  }

  scaling.a_stronger_lot_goes_further(original, better, worse)
}

spec fn criterion_for(note: Note) -> Criterion {
  match note {
    :citrus => :citrus
    :pine => :pine
    :fruit => :fruit
    :earth => :earth
  }
}
