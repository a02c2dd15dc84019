// All that the brewer has entered. Everything else on the page is worked out from this.
import json { Json }
import ./candidates { Candidate, unblended }
import ./hops { Lot, Original }
import ./marks { Criterion }
import ./weights { Weight, Weights }

// The lots are in the order that they were added, each under an id that stays with it.
pub data Bench { original: Original, lots: Map<Int, Lot>, weights: Weights }
pub Bench is Json

// What the columns judge, in their order.
pub fn Bench.field(self) -> List<Candidate> { unblended(@lots.values()) }

pub fn Bench.set_weight(edit self, criterion: Criterion, weight: Weight) {
  // Her scores, and all her other figures, are left as they were.
  claim identical(self, Bench { ..old self, weights: (old @weights).moved(criterion, weight) })

  @weights = @weights.moved(criterion, weight)
}

pub fn Bench.set_weights(edit self, changed: Weights) {
  claim identical(self, Bench { ..old self, weights: changed })

  @weights = changed
}

pub fn Bench.add_lot(edit self, take lot: Lot, least_id: Int = 1) {
  claim @lots.size == old @lots.size + 1
  claim every id, other in old @lots { @lots.get(id) == other }

  // It comes last, as it was entered, so the other lots keep their letters.
  claim @lots.values() == old @lots.values() + [lot]
  claim identical(self, Bench { ..old self, lots: @lots })

  id = max(least_id, (@lots.keys().max() else 0) + 1)
  @lots[id] = lot
}

pub fn Bench.remove_lot(edit self, id: Int) {
  claim not @lots.has(id)
  claim every other: Int { other == id or @lots.get(other) == (old @lots).get(other) }
  claim @lots.keys() == (old @lots).keys().filter(other => other != id)
  claim identical(self, Bench { ..old self, lots: @lots })

  @lots.retain((other, _) => other != id)
}
