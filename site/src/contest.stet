// Decides which lots and blends are in the running, and which of them wins.
import ./candidates { Candidate, covers_a_batch }
import ./hops { Original }
import ./marks { Criterion, Marks, marks_for }
import ./weights { Weight, Weights, max_weight }

// A candidate that can cover a batch. `position` is its place among all the columns.
pub data Contender { position: Size, marks: Marks }

// What it means to win, which the stamps, the slip and the sliders' tracks are all held to. The
// candidate covers a batch, and no other that does earns more points.
pub spec fn is_winner(
  original: Original,
  candidates: [Candidate],
  weights: Weights,
  position: Int,
) -> Bool {
  0 <= position < candidates.size
    and covers_a_batch(original, candidates[position])
    and every rival in candidates {
      if covers_a_batch(original, rival) {
        weights.total(marks_for(original, rival))
          <= weights.total(marks_for(original, candidates[position]))
      }
    }
}

pub spec fn is_only_winner(
  original: Original,
  candidates: [Candidate],
  weights: Weights,
  position: Int,
) -> Bool {
  is_winner(original, candidates, weights, position) and every other in 0..candidates.size {
    other == position or not is_winner(original, candidates, weights, other)
  }
}

// They're in the order of their columns, and none is there twice.
pub spec fn are_in_order(contenders: [Contender]) -> Bool {
  every later in 0..contenders.size {
    every earlier in 0..later { contenders[earlier].position < contenders[later].position }
  }
}

pub fn find_contenders(original: Original, candidates: [Candidate]) -> List<Contender> {
  claim every contender in result {
    contender.position < candidates.size
      and covers_a_batch(original, candidates[contender.position])
      and contender.marks == marks_for(original, candidates[contender.position])
  }

  claim every position in 0..candidates.size {
    if covers_a_batch(original, candidates[position]) {
      result.has(Contender { position, marks: marks_for(original, candidates[position]) })
    }
  }

  claim are_in_order(result)

  var contenders = List<Contender>()
  for position, candidate in candidates {
    if candidate.batches(original) >= 1 {
      contenders.push(Contender { position, marks: marks_for(original, candidate) })
    }
  }

  contenders
}

// Whether any contender has more points than a candidate with these marks.
pub fn is_beaten(marks: Marks, contenders: [Contender], weights: Weights) -> Bool {
  contenders.any(rival => weights.total(rival.marks) > weights.total(marks))
}

// The contenders with the most points. There are several only in a tie.
pub fn unbeaten(contenders: [Contender], weights: Weights) -> List<Contender> {
  claim result.is_empty() == contenders.is_empty()
  claim every winner in result { not is_beaten(winner.marks, contenders, weights) }
  claim every contender in contenders {
    result.has(contender) or is_beaten(contender.marks, contenders, weights)
  }

  claim every winner in result { contenders.has(winner) }
  claim if are_in_order(contenders) { are_in_order(result) }

  best = contenders.max_by(contender => weights.total(contender.marks)) else return []
  contenders.filter(contender => weights.total(contender.marks) == weights.total(best.marks))
}

// The positions of the candidates that win.
pub fn winners(original: Original, candidates: [Candidate], weights: Weights) -> List<Size> {
  // It lists every winner, once and in order, and no other candidate.
  claim every position in 0..candidates.size {
    result.has(position) == is_winner(original, candidates, weights, position)
  }

  claim every later in 0..result.size {
    every earlier in 0..later { result[earlier] < result[later] }
  }

  claim every winner in result {
    (result.size == 1) == is_only_winner(original, candidates, weights, winner)
  }

  // The brewer is never sent to a candidate that would leave a batch short of bitterness.
  claim every winner in result {
    winner < candidates.size and covers_a_batch(original, candidates[winner])
  }

  // If any candidate would do, then one is chosen, and none that would do has more points.
  claim every candidate in candidates {
    if covers_a_batch(original, candidate) {
      not result.is_empty() and every winner in result {
        weights.total(marks_for(original, candidates[winner]))
          >= weights.total(marks_for(original, candidate))
      }
    }
  }

  positions =
    unbeaten(find_contenders(original, candidates), weights).map(winner => winner.position)
  prove every winner in positions { is_winner(original, candidates, weights, winner) }

  // In a tie, the first two show that no winner is alone.
  prove if positions.size > 1 {
    positions[0] != positions[1]
      and is_winner(original, candidates, weights, positions[0])
      and is_winner(original, candidates, weights, positions[1])
  }

  positions
}

// The position of the candidate that would win at each notch of one slider, if the others stayed
// put. It's none where no candidate would win outright.
pub fn winners_along(contenders: [Contender], weights: Weights, slider: Criterion) -> List<Size?> {
  claim result.size == max_weight + 1
  claim every notch: Weight {
    spec ahead = unbeaten(contenders, weights.moved(slider, notch))
    if ahead.size == 1 { result[notch] == ahead[0].position } else { result[notch] is none }
  }

  claim never panics
  claim terminates

  List.filled_by(max_weight + 1, weight => {
    [only] = unbeaten(contenders, weights.moved(slider, weight)) else return none
    only.position
  })
}
