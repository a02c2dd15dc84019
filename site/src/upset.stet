// Finds the smallest change of priorities that would produce a different winner.
import ./contest { Contender, is_beaten, unbeaten }
import ./marks { Criterion, Marks }
import ./overtaking { Duel }
import ./weights { Weight, Weights, max_weight }

// Whether a winner at `start` would lose at `changed`. Being caught in a tie isn't losing.
pub fn is_upset(contenders: [Contender], start: Weights, changed: Weights) -> Bool {
  unbeaten(contenders, start).any(winner => is_beaten(winner.marks, contenders, changed))
}

// The upset that's the fewest notches away, counting those of every slider.
pub fn smallest_upset(contenders: [Contender], start: Weights) -> Weights? {
  claim if result is some(found) { is_upset(contenders, start, found) }
  claim every other: Weights {
    if is_upset(contenders, start, other) { is_as_near(start, result, other) }
  }

  // If one slider can do it in as few notches, then only one is moved.
  claim if result is some(found) {
    every slider: Criterion {
      every notch: Weight {
        spec other = start.moved(slider, notch)
        if is_upset(contenders, start, other)
            and start.notches_to(other) == start.notches_to(found) {
          moves_one_slider(start, found)
        }
      }
    }
  }

  // The brewer never follows the advice, only to find that nothing has changed.
  claim if result is some(found) { unbeaten(contenders, found) != unbeaten(contenders, start) }

  var nearest: Weights? = none
  winning = unbeaten(contenders, start)
  for at, winner in winning {
    invariant if nearest is some(best) { is_upset(contenders, start, best) }
    invariant every other: Weights {
      every earlier in winning[..at] {
        if is_beaten(earlier.marks, contenders, other) { is_as_near(start, nearest, other) }
      }
    }

    nearest = nearer(start, nearest, nearest_defeat(winner.marks, contenders, start))
  }

  found = try nearest

  // Of changes that are equally small, one that moves a single slider is the easiest to take in.
  simple = single_moves(start).filter(moved => start.notches_to(moved) == start.notches_to(found))
  simple.first_where(moved => is_upset(contenders, start, moved)) else found
}

fn nearest_defeat(winner: Marks, contenders: [Contender], start: Weights) -> Weights? {
  claim if result is some(found) { is_beaten(winner, contenders, found) }
  claim every other: Weights {
    if is_beaten(winner, contenders, other) { is_as_near(start, result, other) }
  }

  var nearest: Weights? = none
  for rival in contenders {
    duel = Duel { defender: winner, challenger: rival.marks }
    nearest = nearer(start, nearest, duel.nearest_overtaking(start))
  }

  nearest
}

fn nearer(start: Weights, first: Weights?, second: Weights?) -> Weights? {
  a = first else return second
  b = second else return first
  if start.notches_to(b) < start.notches_to(a) { b } else { a }
}

// Every setting that one slider can reach.
fn single_moves(start: Weights) -> List<Weights> {
  claim every slider: Criterion {
    every notch: Weight { result.has(start.moved(slider, notch)) }
  }

  claim every moved in result { moves_one_slider(start, moved) }

  var moves = List<Weights>()
  for criterion in Criterion.all {
    for weight in 0..=max_weight { moves.push(start.moved(criterion, weight)) }
  }

  moves
}

spec fn is_as_near(start: Weights, answer: Weights?, other: Weights) -> Bool {
  answer is some(found) and start.notches_to(found) <= start.notches_to(other)
}

spec fn moves_one_slider(start: Weights, changed: Weights) -> Bool {
  any slider: Criterion { changed == start.moved(slider, changed.of(slider)) }
}
