// Finds the fewest notches that would put one candidate ahead of another.
//
// There are nearly two million settings of the sliders, which is too many to try as one is dragged.
// But every notch of a slider gains the same number of points, so it's enough to keep turning the
// slider that gains the most, until it reaches its end or the challenger is ahead.
import ./marks { Criterion, Marks }
import ./weights { Weights, each_notch_counts_once, max_weight }

// The defender is a candidate that wins at present.
pub data Duel { defender: Marks, challenger: Marks }

pub fn Duel.is_overtaken(self, weights: Weights) -> Bool {
  weights.total(@challenger) > weights.total(@defender)
}

// The weights nearest to `start` at which the challenger is ahead, if there are any.
pub fn Duel.nearest_overtaking(self, start: Weights) -> Weights? {
  claim if result is some(found) { @is_overtaken(found) }
  claim every other: Weights {
    if @is_overtaken(other) {
      result is some(found) and start.notches_to(found) <= start.notches_to(other)
    }
  }

  var weights = start
  while not @is_overtaken(weights) {
    invariant @is_best_first(start, weights)

    // Nothing that overtakes is fewer notches away than those that have been turned so far.
    invariant every other: Weights {
      if @is_overtaken(other) { start.notches_to(weights) <= start.notches_to(other) }
    }

    prove every other: Weights {
      if @is_overtaken(other) {
        @best_slider(weights) is not none and start.notches_to(weights) < start.notches_to(other)
      }
    } by {
      needs_another_notch(self, start, weights, other)
    }

    slider = try @best_slider(weights)
    next = weights.of(slider) + if @edge(slider) > 0 { 1 } else { -1 }
    proof each_notch_counts_once(start, weights, slider, next)
    weights = weights.moved(slider, next)
  }

  weights
}

// What the challenger gains, in tenths of a point, when this weight goes up a notch.
fn Duel.edge(self, criterion: Criterion) -> Int {
  @challenger.of(criterion).units - @defender.of(criterion).units
}

// Whether this slider can go any further in the challenger's favor.
fn Duel.can_help(self, weights: Weights, criterion: Criterion) -> Bool {
  (edge, weight) = (@edge(criterion), weights.of(criterion))
  (edge > 0 and weight < max_weight) or (edge < 0 and weight > 0)
}

fn Duel.best_slider(self, weights: Weights) -> Criterion? {
  claim if result is some(best) { @can_help(weights, best) }
  claim every other: Criterion {
    if @can_help(weights, other) {
      result is some(best) and @edge(best).abs() >= @edge(other).abs()
    }
  }

  helpful = Criterion.all.filter(criterion => @can_help(weights, criterion))
  helpful.max_by(criterion => @edge(criterion).abs())
}

// How far ahead the challenger is, in tenths of a point.
spec fn Duel.lead(self, weights: Weights) -> Int {
  Criterion.all.sum(criterion => @edge(criterion) * weights.of(criterion))
}

// Each slider that has moved went the challenger's way, and gained as much a notch as any that's
// left.
spec fn Duel.is_best_first(self, start: Weights, weights: Weights) -> Bool {
  every used: Criterion {
    if weights.of(used) != start.of(used) {
      (if weights.of(used) > start.of(used) { @edge(used) > 0 } else { @edge(used) < 0 })
        and every left: Criterion {
          if @can_help(weights, left) { @edge(used).abs() >= @edge(left).abs() }
        }
    }
  }
}

// If the best notches so far aren't enough, then no others as few would be.
proof fn needs_another_notch(duel: Duel, start: Weights, weights: Weights, other: Weights) {
  require duel.is_best_first(start, weights) and not duel.is_overtaken(weights)
  claim if duel.is_overtaken(other) {
    duel.best_slider(weights) is not none and start.notches_to(weights) < start.notches_to(other)
  }

  rate = if duel.best_slider(weights) is some(best) { duel.edge(best).abs() } else { 0 }
  prove every slider: Criterion {
    gain(duel, weights, other, slider) <= rate * extra_notches(start, weights, other, slider)
  } by {
    gains_at_most(duel, start, weights, other, slider, rate)
  }

  gains_add_up(duel, start, weights, other, rate)
  a_lead_overtakes(duel, weights)
  a_lead_overtakes(duel, other)
}

// What the challenger gains on one slider by going from `weights` to `other`.
spec fn gain(duel: Duel, weights: Weights, other: Weights, slider: Criterion) -> Int {
  duel.edge(slider) * (other.of(slider) - weights.of(slider))
}

// How many more notches `other` spends on one slider than `weights` does.
spec fn extra_notches(start: Weights, weights: Weights, other: Weights, slider: Criterion) -> Int {
  (other.of(slider) - start.of(slider)).abs() - (weights.of(slider) - start.of(slider)).abs()
}

proof fn a_lead_overtakes(duel: Duel, weights: Weights) {
  claim duel.is_overtaken(weights) == (duel.lead(weights) > 0)
}

// A bound that holds on each slider holds on all six together.
proof fn gains_add_up(duel: Duel, start: Weights, weights: Weights, other: Weights, rate: Int) {
  require every slider: Criterion {
    gain(duel, weights, other, slider) <= rate * extra_notches(start, weights, other, slider)
  }

  claim duel.lead(other) - duel.lead(weights)
    <= rate * (start.notches_to(other) - start.notches_to(weights))

  gained = Criterion.all.sum(slider => gain(duel, weights, other, slider))
  spent = Criterion.all.sum(slider => extra_notches(start, weights, other, slider))
  prove gained <= rate * spent
  prove gained == duel.lead(other) - duel.lead(weights)
  prove spent == start.notches_to(other) - start.notches_to(weights)
}

// On each slider, `other` gains no more over `weights` than the best rate that's left, for each
// extra notch that it spends there.
proof fn gains_at_most(
  duel: Duel,
  start: Weights,
  weights: Weights,
  other: Weights,
  slider: Criterion,
  rate: Int,
) {
  spec (from, here, there) = (start.of(slider), weights.of(slider), other.of(slider))

  require rate >= 0
  require if here > from { duel.edge(slider) >= rate }
  require if here < from { -duel.edge(slider) >= rate }
  require if duel.can_help(weights, slider) { duel.edge(slider).abs() <= rate }

  claim duel.edge(slider) * (there - here) <= rate * ((there - from).abs() - (here - from).abs())
}
