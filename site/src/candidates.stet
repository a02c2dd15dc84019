// What a column judges: a lot by itself, or a blend of two. The marks and the contest only know a
// candidate by these figures, so a blend competes just as a lot does.
import ./blending { Blend }
import ./hops { Intensity, Kilos, Lot, Note, Original, Steps }
import ./scaling { Amount, Cost }

pub type Candidate = lot(Lot) | blend(Blend)

pub fn unblended(lots: [Lot]) -> List<Candidate> { lots.map(lot => Candidate.lot(lot)) }

pub fn Candidate.score(self, note: Note) -> Intensity {
  match self {
    :lot(lot) => Steps(lot.aroma.score(note))
    :blend(blend) => blend.score(note)
  }
}

pub fn Candidate.amount(self, original: Original) -> Amount {
  match self {
    :lot(lot) => scaling.amount_needed(original, lot)
    :blend(blend) => blend.batch(original).amount
  }
}

pub fn Candidate.cost(self, original: Original) -> Cost {
  match self {
    :lot(lot) => scaling.batch_cost(original, lot)
    :blend(blend) => blend.batch(original).cost
  }
}

pub fn Candidate.batches(self, original: Original) -> Size {
  claim (result >= 1) == covers_a_batch(original, self)

  match self {
    :lot(lot) => scaling.batches_covered(original, lot)
    :blend(blend) => blend.batch(original).covered
  }
}

// The weight of hops that it lacks for one batch.
pub fn Candidate.missing(self, original: Original) -> Kilos {
  claim (result > 0) == not covers_a_batch(original, self)

  match self {
    :lot(lot) => max(@amount(original) - lot.stock, 0)
    :blend(blend) => {
      batch = blend.batch(original)
      batch.first.missing + batch.second.missing
    }
  }
}

pub spec fn covers_a_batch(original: Original, candidate: Candidate) -> Bool {
  match candidate {
    :lot(lot) => scaling.has_acid_for_a_batch(original, lot)
    :blend(blend) => blend.can_make(original, 1)
  }
}

// The other files' claims are worded with the methods above, so these tie them to the figures.
pub proof fn a_lot_is_judged_on_its_own_figures(original: Original, lot: Lot, note: Note) {
  spec judged = Candidate.lot(lot)
  claim judged.score(note).units == 10 * lot.aroma.score(note)
  claim judged.amount(original) == scaling.amount_needed(original, lot)
  claim judged.cost(original) == scaling.batch_cost(original, lot)
  claim judged.batches(original) == scaling.batches_covered(original, lot)
}

pub proof fn a_blend_is_judged_on_its_own_figures(original: Original, blend: Blend, note: Note) {
  spec (judged, batch) = (Candidate.blend(blend), blend.batch(original))
  claim judged.score(note) == blend.score(note)
  claim judged.amount(original) == batch.amount and judged.cost(original) == batch.cost
  claim judged.batches(original) == batch.covered
}
