// Finds the best blend that the lots could make, and the best that any of them does alone.
import ./blending { Blend, Share, blend_of }
import ./candidates { unblended }
import ./contest
import ./hops { Lot, Original }
import ./marks { Points, marks_for }
import ./scaling { Cost, has_acid_for_a_batch }
import ./weights { Weights }

type Total = Points where 0 <= it <= 600

// A blend that covers a batch, with all that it's ranked by. `first` and `second` are positions.
pub data Offer { first: Size, second: Size, share: Share, total: Total, cost: Cost }

pub fn best_blend(original: Original, lots: [Lot], weights: Weights) -> Offer? {
  claim is_sound(original, lots, weights, result)

  // If any blend covers a batch then one is found, and no other is to be preferred.
  claim every later in 0..lots.size {
    every earlier in 0..later {
      every tenths: Share {
        holds_off(original, weights, result, blend_of(lots, earlier, later, tenths))
      }
    }
  }

  claim never panics
  claim terminates

  var best: Offer? = none
  for second in 0..lots.size {
    invariant every later in 0..second {
      every earlier in 0..later {
        every tenths: Share {
          holds_off(original, weights, best, blend_of(lots, earlier, later, tenths))
        }
      }
    }

    best = better(best, best_with_an_earlier(original, lots, weights, second))
  }

  best
}

fn best_with_an_earlier(original: Original, lots: [Lot], weights: Weights, second: Size) -> Offer? {
  require second < lots.size
  claim is_sound(original, lots, weights, result)
  claim every earlier in 0..second {
    every tenths: Share {
      holds_off(original, weights, result, blend_of(lots, earlier, second, tenths))
    }
  }

  var best: Offer? = none
  for first in 0..second {
    best = better(best, best_shares(original, lots, weights, first, second))
  }

  best
}

fn best_shares(
  original: Original,
  lots: [Lot],
  weights: Weights,
  first: Size,
  second: Size,
) -> Offer? {
  require first < second < lots.size
  claim is_sound(original, lots, weights, result)
  claim every tenths in 1..10 {
    holds_off(original, weights, result, blend_of(lots, first, second, tenths))
  }

  var best: Offer? = none
  for share in 1..10 {
    best = better(best, offer(original, weights, blend_of(lots, first, second, share)))
  }

  best
}

fn offer(original: Original, weights: Weights, blend: Blend) -> Offer? {
  batch = blend.batch(original)
  if batch.covered < 1 { return none }
  Offer {
    first: blend.first.position,
    second: blend.second.position,
    share: blend.first.share,
    total: weights.total(marks_for(original, :blend(blend))),
    cost: batch.cost,
  }
}

fn better(one: Offer?, other: Offer?) -> Offer? {
  a = one else return other
  b = other else return one
  if b.rank() < a.rank() { b } else { a }
}

fn Offer.rank(self) -> (Int, Int, Int, Int, Int) {
  (-@total.units, @cost.units, @first, @second, -@share)
}

// The answer covers a batch, and its total and cost are those that its column would show.
spec fn is_sound(original: Original, lots: [Lot], weights: Weights, answer: Offer?) -> Bool {
  found = answer else return true
  if not (found.first < found.second < lots.size) { return false }
  blend = blend_of(lots, found.first, found.second, found.share)
  blend.can_make(original, 1)
    and found.total == weights.total(marks_for(original, :blend(blend)))
    and found.cost == blend.batch(original).cost
}

// Whether the answer is at least as good as the other blend, if that covers a batch. The higher
// total is better. Ties go to the cheaper batch, then the earlier letters, and then the larger
// share of the earlier lot.
spec fn holds_off(original: Original, weights: Weights, answer: Offer?, other: Blend) -> Bool {
  if not other.can_make(original, 1) { return true }
  found = answer else return false
  (total, cost) = (weights.total(marks_for(original, :blend(other))), other.batch(original).cost)
  if found.total != total { return found.total > total }
  if found.cost != cost { return found.cost < cost }
  if found.first != other.first.position { return found.first < other.first.position }
  if found.second != other.second.position { return found.second < other.second.position }
  found.share >= other.first.share
}

// The position and total of the best lot in the running. Of several that tie, it's the first.
pub fn best_lot(original: Original, lots: [Lot], weights: Weights) -> (Size, Points)? {
  claim if result is some((at, total)) {
    at < lots.size
      and has_acid_for_a_batch(original, lots[at])
      and total == weights.total(marks_for(original, :lot(lots[at])))
  }

  claim every lot in lots {
    if has_acid_for_a_batch(original, lot) {
      result is some((_, total)) and total >= weights.total(marks_for(original, :lot(lot)))
    }
  }

  singles = unblended(lots)
  position = try contest.winners(original, singles, weights).first()
  (position, weights.total(marks_for(original, singles[position])))
}
