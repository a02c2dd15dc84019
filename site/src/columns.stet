// Works out all that a column shows, so that the views only have to print it.
import ./bench { Bench }
import ./candidates { Candidate, covers_a_batch }
import ./contest { is_only_winner, is_winner }
import ./hops { Kilos }
import ./marks { Criterion, Points, marks_for }
import ./names
import ./scaling { Amount, Cost }
import ./weights { Scorecard, Weight }

pub type Standing = wins | tied | behind(Points) | short(Kilos)

pub data Column {
  key id: Int,
  position: Size,
  candidate: Candidate,
  amount: Amount,
  cost: Cost,
  batches: Size,
  card: Scorecard,
  standing: Standing,
}

pub fn Column.label(self) -> Text { names.label(@candidate, @position) }

pub fn Column.is_winning(self) -> Bool {
  claim result == (@standing is not :behind(_) and @standing is not :short(_))

  @standing is :wins | :tied
}

pub fn lay_out(bench: Bench) -> List<Column> {
  // Every lot and blend has a column, which shows it as it was entered.
  claim result.map(column => column.candidate) == bench.candidates()

  // An entry is sent to a candidate by its column's id, and a column is lettered by its position.
  claim result.map(column => column.id) == bench.lots.keys() + bench.blends.keys()
  claim every position, column in result { column.position == position }

  claim every column in result {
    (column.standing is :short(_)) == not covers_a_batch(bench.original, column.candidate)
  }

  claim every column in result {
    column.amount == column.candidate.amount(bench.original)
      and column.cost == column.candidate.cost(bench.original)
      and column.batches == column.candidate.batches(bench.original)
  }

  // A weight multiplies a mark, and has no part in making it.
  claim every column in result {
    every line in column.card.lines {
      line.mark == marks_for(bench.original, column.candidate).of(line.criterion)
        and line.weight == bench.weights.of(line.criterion)
    }
  }

  // Unless every column is short there's a winner, and none in the running shows a higher total.
  claim result.all(column => column.standing is :short(_))
    or result.any(column => column.is_winning())
  claim every winner in result {
    every other in result {
      if winner.is_winning() and other.standing is not :short(_) {
        winner.card.total >= other.card.total
      }
    }
  }

  // Every winner is stamped, and it's called tied exactly when there's another.
  spec entered = bench.candidates()
  claim every position, column in result {
    column.is_winning() == is_winner(bench.original, entered, bench.weights, position)
      and (column.standing == :wins)
        == is_only_winner(bench.original, entered, bench.weights, position)
  }

  // The brewer never sees "Best stand-in" while another column in the running shows as many points.
  claim every best in result {
    every other in result {
      if best.standing == :wins and other.position != best.position {
        other.standing is :short(_) or other.card.total < best.card.total
      }
    }
  }

  // A column is behind by what its total lacks of the winner's, and that's never nothing.
  claim every column in result {
    if column.standing is :behind(points) {
      points > 0 and every winner in result {
        if winner.is_winning() {
          column.card.total.units + points.units == winner.card.total.units
        }
      }
    }
  }

  // No column is short by nothing, and a lot is short by what its stock lacks of one batch's
  // amount.
  claim every column in result {
    if column.standing is :short(missing) {
      missing > 0
        and if column.candidate is :lot(lot) {
          lot.stock.units + missing.units == column.amount.units
        }
    }
  }

  claim never panics
  claim terminates

  (original, candidates) = (bench.original, bench.candidates())
  ids = bench.lots.keys() + bench.blends.keys()
  winners = contest.winners(original, candidates, bench.weights)
  best = winners.first().map(winner => bench.weights.total(marks_for(original, candidates[winner])))

  List.filled_by(candidates.size, position => {
    candidate = candidates[position]
    amount = candidate.amount(original)
    batches = candidate.batches(original)
    card = Scorecard(marks_for(original, candidate), bench.weights)
    standing: Standing = if winners.has(position) {
      if winners.size == 1 { :wins } else { :tied }
    } else if batches >= 1 and best is some(best_total) {
      :behind(best_total - card.total)
    } else {
      :short(candidate.missing(original))
    }

    cost = candidate.cost(original)
    Column { id: ids[position], position, candidate, amount, cost, batches, card, standing }
  })
}

// A notch shows a column exactly when sliding there would stamp it "Best stand-in".
pub proof fn a_notch_foretells_the_stamp(
  bench: Bench,
  slider: Criterion,
  notch: Weight,
  position: Size,
) {
  spec contenders = contest.find_contenders(bench.original, bench.candidates())
  spec shown = contest.winners_along(contenders, bench.weights, slider)[notch]
  spec slid = lay_out(Bench { ..bench, weights: bench.weights.moved(slider, notch) })
  claim (shown == position) == (position < slid.size and slid[position].standing == :wins)
}
