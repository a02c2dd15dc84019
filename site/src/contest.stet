// Decides which lots are in the running, and which of them wins.
import ./hops { Lot, Original }
import ./marks { Criterion, Marks, mark_lot }
import ./scaling { batches_covered, has_acid_for_a_batch }
import ./weights { Weight, Weights, max_weight }

// A lot that can cover a batch. `position` is its place in the list of all the lots.
pub data Contender { position: Size, marks: Marks }

// What it means to win, which the stamps, the slip and the sliders' tracks are all held to. The lot
// has acid for a batch, and no other that has earns more points.
pub spec fn is_winner(original: Original, lots: [Lot], weights: Weights, position: Int) -> Bool {
  0 <= position < lots.size
    and has_acid_for_a_batch(original, lots[position])
    and every rival in lots {
      if has_acid_for_a_batch(original, rival) {
        weights.total(mark_lot(original, rival))
          <= weights.total(mark_lot(original, lots[position]))
      }
    }
}

pub spec fn is_only_winner(
  original: Original,
  lots: [Lot],
  weights: Weights,
  position: Int,
) -> Bool {
  is_winner(original, lots, weights, position) and every other in 0..lots.size {
    other == position or not is_winner(original, lots, weights, other)
  }
}

// They're in the order of their lots, and none is there twice.
pub spec fn are_in_order(contenders: [Contender]) -> Bool {
  every later in 0..contenders.size {
    every earlier in 0..later { contenders[earlier].position < contenders[later].position }
  }
}

pub fn find_contenders(original: Original, lots: [Lot]) -> List<Contender> {
  claim every contender in result {
    contender.position < lots.size
      and has_acid_for_a_batch(original, lots[contender.position])
      and contender.marks == mark_lot(original, lots[contender.position])
  }

  claim every position in 0..lots.size {
    if has_acid_for_a_batch(original, lots[position]) {
      result.has(Contender { position, marks: mark_lot(original, lots[position]) })
    }
  }

  claim are_in_order(result)

  var contenders = List<Contender>()
  for position, lot in lots {
    if batches_covered(original, lot) >= 1 {
      contenders.push(Contender { position, marks: mark_lot(original, lot) })
    }
  }

  contenders
}

// Whether any contender has more points than a lot with these marks.
pub fn is_beaten(marks: Marks, contenders: [Contender], weights: Weights) -> Bool {
  contenders.any(rival => weights.total(rival.marks) > weights.total(marks))
}

// The contenders with the most points. There are several only in a tie.
pub fn leaders(contenders: [Contender], weights: Weights) -> List<Contender> {
  claim result.is_empty() == contenders.is_empty()
  claim every leader in result { not is_beaten(leader.marks, contenders, weights) }
  claim every contender in contenders {
    result.has(contender) or is_beaten(contender.marks, contenders, weights)
  }

  claim every leader in result { contenders.has(leader) }
  claim if are_in_order(contenders) { are_in_order(result) }

  best = contenders.max_by(contender => weights.total(contender.marks)) else return []
  contenders.filter(contender => weights.total(contender.marks) == weights.total(best.marks))
}

// The positions of the lots that win.
pub fn winners(original: Original, lots: [Lot], weights: Weights) -> List<Size> {
  // It lists every winner, once and in order, and no other lot.
  claim every position in 0..lots.size {
    result.has(position) == is_winner(original, lots, weights, position)
  }

  claim every later in 0..result.size {
    every earlier in 0..later { result[earlier] < result[later] }
  }

  claim every winner in result {
    (result.size == 1) == is_only_winner(original, lots, weights, winner)
  }

  // The brewer is never sent to a lot that would leave a batch short of bitterness.
  claim every winner in result {
    winner < lots.size and has_acid_for_a_batch(original, lots[winner])
  }

  // If any lot would do, then one is chosen, and none that would do has more points.
  claim every lot in lots {
    if has_acid_for_a_batch(original, lot) {
      not result.is_empty() and every winner in result {
        weights.total(mark_lot(original, lots[winner])) >= weights.total(mark_lot(original, lot))
      }
    }
  }

  positions = leaders(find_contenders(original, lots), weights).map(leader => leader.position)
  prove every winner in positions { is_winner(original, lots, weights, winner) }

  // In a tie, the first two show that no winner is alone.
  prove if positions.size > 1 {
    positions[0] != positions[1]
      and is_winner(original, lots, weights, positions[0])
      and is_winner(original, lots, weights, positions[1])
  }

  positions
}

// The position of the lot that would win at each notch of one slider, if the others stayed put.
// It's none where no lot would win outright.
pub fn winners_along(contenders: [Contender], weights: Weights, slider: Criterion) -> List<Size?> {
  claim result.size == max_weight + 1
  claim every notch: Weight {
    spec ahead = leaders(contenders, weights.moved(slider, notch))
    if ahead.size == 1 { result[notch] == ahead[0].position } else { result[notch] is none }
  }

  claim never panics
  claim terminates

  List.filled_by(max_weight + 1, weight => {
    [only] = leaders(contenders, weights.moved(slider, weight)) else return none
    only.position
  })
}
