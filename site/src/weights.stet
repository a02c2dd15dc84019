// The brewer's priorities, and the points that they make of a candidate's marks. A mark times a
// whole weight needs no rounding, so the figures that are shown are the ones that decide.
import ./marks { Criterion, Mark, Marks, Points }

pub const max_weight = 10

pub type Weight = Int where 0 <= it <= max_weight

pub data Weights {
  citrus: Weight,
  pine: Weight,
  fruit: Weight,
  earth: Weight,
  cost: Weight,
  supply: Weight,
}

pub fn Weights.of(self, criterion: Criterion) -> Weight {
  match criterion {
    :citrus => @citrus
    :pine => @pine
    :fruit => @fruit
    :earth => @earth
    :cost => @cost
    :supply => @supply
  }
}

// These weights, with one of them moved.
pub fn Weights.moved(self, criterion: Criterion, weight: Weight) -> Weights {
  claim result.of(criterion) == weight
  claim every other: Criterion { other == criterion or result.of(other) == @of(other) }

  match criterion {
    :citrus => Weights { ..self, citrus: weight }
    :pine => Weights { ..self, pine: weight }
    :fruit => Weights { ..self, fruit: weight }
    :earth => Weights { ..self, earth: weight }
    :cost => Weights { ..self, cost: weight }
    :supply => Weights { ..self, supply: weight }
  }
}

// How many notches the sliders have to be moved, in all, to reach the other weights.
pub fn Weights.notches_to(self, other: Weights) -> Int {
  claim result >= 0 and (result == 0) == (other == self)

  Criterion.all.sum(criterion => (other.of(criterion) - @of(criterion)).abs())
}

// The claims about the smallest change measure it by `notches_to`, so this checks that measure.
// Each notch that a slider takes away from where it started, up or down, counts as exactly one.
pub proof fn each_notch_counts_once(
  start: Weights,
  here: Weights,
  slider: Criterion,
  next: Weight,
) {
  spec (from, at) = (start.of(slider), here.of(slider))
  claim if (at >= from and next == at + 1) or (at <= from and next == at - 1) {
    start.notches_to(here.moved(slider, next)) == start.notches_to(here) + 1
  }
}

pub fn Weights.total(self, marks: Marks) -> Points {
  aroma = marks.citrus * @citrus + marks.pine * @pine + marks.fruit * @fruit + marks.earth * @earth
  aroma + marks.cost * @cost + marks.supply * @supply
}

// The total of a candidate that has ten for everything.
pub fn Weights.best_possible(self) -> Int {
  spec perfect = Marks { citrus: 10, pine: 10, fruit: 10, earth: 10, cost: 10, supply: 10 }
  claim @total(perfect).units == 10 * result
  claim every marks: Marks { @total(marks).units <= 10 * result }

  10 * Criterion.all.sum(criterion => @of(criterion))
}

pub data Contribution { key criterion: Criterion, mark: Mark, weight: Weight, points: Points }

// A total, and the lines that are shown beneath it.
pub type Scorecard { pub readonly total: Points, pub readonly lines: List<Contribution> }
  claim @total.units == @lines.sum(line => line.points.units)
  claim every line in @lines { line.points == line.mark * line.weight }
  // There's one line for each criterion, in order, since the page finds a row's line by position.
  claim @lines.map(line => line.criterion) == Criterion.all

pub fn Scorecard.new(marks: Marks, weights: Weights) -> Scorecard {
  claim result.total == weights.total(marks)
  claim every line in result.lines {
    line.mark == marks.of(line.criterion) and line.weight == weights.of(line.criterion)
  }

  lines = Criterion.all.map(criterion => {
    (mark, weight) = (marks.of(criterion), weights.of(criterion))
    Contribution { criterion, mark, weight, points: mark * weight }
  })

  Scorecard { total: weights.total(marks), lines }
}
