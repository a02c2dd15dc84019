// All that the brewer has entered. Everything else on the page is worked out from this.
import json { Json }
import ./blending { Blend, Part, Share, blend_of }
import ./candidates { Candidate, unblended }
import ./hops { Lot, Original }
import ./marks { Criterion }
import ./weights { Weight, Weights }

// A blend as it's saved: the ids of its lots, the earlier first, and that one's share.
pub data Pairing { first: Int, second: Int, share: Share }

pub fn Pairing.uses(self, lot_id: Int) -> Bool { @first == lot_id or @second == lot_id }

fn Pairing.is_from(self, lots: Map<Int, Lot>) -> Bool {
  @first != @second and lots.has(@first) and lots.has(@second)
}

// Lots and blends are in the order that they were added, each under an id of its own that stays
// with it. A blend is always of two different lots that are on the bench.
pub data Bench {
  original: Original,
  lots: Map<Int, Lot>,
  weights: Weights,
  blends: Map<Int, Pairing> = Map(),
} where blends.all((id, pairing) => pairing.is_from(lots) and not lots.has(id))

pub Bench is Json

// The blend that a pairing makes, with the earlier lot first. It's none unless the pairing is of
// two different lots that are on the bench.
pub fn Bench.mix(self, pairing: Pairing) -> Blend? {
  claim (result is not none) == pairing.is_from(@lots)

  // Each lot is as it now stands, and has the share that was chosen for it.
  claim if result is some(blend) {
    blend.first.position < blend.second.position
      and is_part_of(self, pairing, blend.first)
      and is_part_of(self, pairing, blend.second)
  }

  (ids, lots) = (@lots.keys(), @lots.values())
  (one, other) = (try ids.find(pairing.first), try ids.find(pairing.second))
  if one == other { return none }
  if one < other { return blend_of(lots, one, other, pairing.share) }
  blend_of(lots, other, one, 10 - pairing.share)
}

spec fn is_part_of(bench: Bench, pairing: Pairing, part: Part) -> Bool {
  id = bench.lots.keys().get(part.position) else return false
  pairing.uses(id)
    and bench.lots.get(id) == part.lot
    and part.share == if id == pairing.first { pairing.share } else { 10 - pairing.share }
}

// How a blend of this bench's lots is saved.
pub fn Bench.pairing_for(self, blend: Blend) -> Pairing {
  require blend.first.position < @lots.size and blend.second.position < @lots.size

  ids = @lots.keys()
  Pairing {
    first: ids[blend.first.position],
    second: ids[blend.second.position],
    share: blend.first.share,
  }
}

// Saving a blend doesn't change it.
pub proof fn a_saved_blend_mixes_as_it_did(bench: Bench, pairing: Pairing) {
  claim if bench.mix(pairing) is some(blend) { bench.mix(bench.pairing_for(blend)) == blend }
}

// What the columns judge: the lots as they were entered, and then the blends.
pub fn Bench.candidates(self) -> List<Candidate> {
  claim result.size == @lots.size + @blends.size
  claim every position, lot in @lots.values() { result[position] == :lot(lot) }
  claim every at, pairing in @blends.values() {
    @mix(pairing) is some(blend) and result[@lots.size + at] == :blend(blend)
  }

  blended = @blends.values()
    .map(pairing => Candidate.blend(@mix(pairing) else panic("a blend has lost its lot")))
  unblended(@lots.values()) + blended
}

pub fn Bench.set_weight(edit self, criterion: Criterion, weight: Weight) {
  // Her scores, her blends and all her other figures, are left as they were.
  claim identical(self, Bench { ..old self, weights: (old @weights).moved(criterion, weight) })

  @weights = @weights.moved(criterion, weight)
}

pub fn Bench.set_weights(edit self, changed: Weights) {
  claim identical(self, Bench { ..old self, weights: changed })

  @weights = changed
}

pub fn Bench.add_lot(edit self, take lot: Lot, least_id: Int = 1) {
  claim @lots.size == old @lots.size + 1
  claim every id, other in old @lots { @lots.get(id) == other }

  // It comes last, as it was entered, so the other lots keep their letters.
  claim @lots.values() == old @lots.values() + [lot]
  claim identical(self, Bench { ..old self, lots: @lots })

  id = @unused_id(least_id)
  @lots[id] = lot
}

pub fn Bench.remove_lot(edit self, id: Int) {
  claim not @lots.has(id)
  claim every other: Int { other == id or @lots.get(other) == (old @lots).get(other) }
  claim @lots.keys() == (old @lots).keys().filter(other => other != id)
  claim @original == old @original and @weights == old @weights

  // Its blends go with it, and the others stay as they were, in order.
  claim @blends.entry_list() == (old @blends).entry_list().filter(entry => not entry.value.uses(id))

  @blends.retain((_, pairing) => not pairing.uses(id))
  @lots.retain((other, _) => other != id)
}

pub fn Bench.clear(edit self) {
  claim @lots.is_empty() and @blends.is_empty()
  claim @original == old @original and @weights == old @weights

  @blends.clear()
  @lots.clear()
}

// Nothing is added unless the pairing makes a blend.
pub fn Bench.add_blend(edit self, pairing: Pairing, least_id: Int = 1) {
  claim match (old self).mix(pairing) {
    some(blend) => @blends.values() == old @blends.values() + [(old self).pairing_for(blend)]
    none => identical(self, old self)
  }

  claim every id, other in old @blends { @blends.get(id) == other }
  claim identical(@lots, old @lots) and @original == old @original and @weights == old @weights

  blend = @mix(pairing) else return
  (id, in_order) = (@unused_id(least_id), @pairing_for(blend))
  @blends[id] = in_order
}

// `share` is for the earlier of the blend's lots.
pub fn Bench.set_share(edit self, id: Int, share: Share) {
  claim @blends.keys() == old @blends.keys()
  claim every other, pairing in old @blends {
    if other == id {
      (old self).mix(pairing) is some(blend)
        and @blends.get(id) == Pairing { ..(old self).pairing_for(blend), share }
    } else {
      @blends.get(other) == pairing
    }
  }

  claim identical(@lots, old @lots) and @original == old @original and @weights == old @weights

  pairing = @blends.get(id) else return
  blend = @mix(pairing) else return
  changed = Pairing { ..@pairing_for(blend), share }
  @blends[id] = changed
}

pub fn Bench.remove_blend(edit self, id: Int) {
  claim @blends.entry_list() == (old @blends).entry_list().filter(entry => entry.key != id)
  claim identical(@lots, old @lots) and @original == old @original and @weights == old @weights

  @blends.retain((other, _) => other != id)
}

fn Bench.unused_id(self, least: Int) -> Int {
  claim not @lots.has(result) and not @blends.has(result)

  max(least, max(@lots.keys().max() else 0, @blends.keys().max() else 0) + 1)
}
