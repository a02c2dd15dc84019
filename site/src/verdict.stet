// Puts the result into words: which lot wins, and the smallest change that would pick another.
import ./bench { Bench }
import ./contest { Contender, find_contenders, leaders }
import ./hops
import ./marks { Criterion }
import ./upset { smallest_upset }
import ./weights { Weights }

// `suggestion` has the weights that the sentence describes, if it describes any.
pub data Verdict { headline: Text, sentence: Text, suggestion: Weights? = none }

pub fn judge(bench: Bench) -> Verdict {
  if bench.lots.is_empty() {
    return Verdict {
      headline: "There’s nothing to compare yet.",
      sentence: "Add a lot, and it’s judged against the original.",
    }
  }

  contenders = find_contenders(bench.original, bench.lots.values())
  if contenders.is_empty() {
    return Verdict {
      headline: "No lot can cover one batch.",
      sentence: "So none wins, whatever your priorities.",
    }
  }

  suggestion = smallest_upset(contenders, bench.weights)
  sentence = match suggestion {
    some(changed) => describe_upset(bench, contenders, changed)
    none => "No change of priorities would give a different winner: {why_settled(contenders)}."
  }

  Verdict { headline: announce(bench, leaders(contenders, bench.weights)), sentence, suggestion }
}

fn announce(bench: Bench, winners: [Contender]) -> Text {
  if winners.size == 1 { return "{names(bench, winners)} is the best stand-in." }
  if bench.weights.best_possible() == 0 { return "With every weight at zero, it’s a tie." }
  "{names(bench, winners)} tie for first."
}

fn why_settled(contenders: [Contender]) -> Text {
  if contenders.size == 1 { return "no other lot can cover a batch" }
  "no other lot that covers a batch has a better mark for anything"
}

fn describe_upset(bench: Bench, contenders: [Contender], changed: Weights) -> Text {
  size = bench.weights.notches_to(changed).with_noun("notch", "notches")
  moves = in_a_list(describe_moves(bench.weights, changed))
  winners = leaders(contenders, changed)
  outcome = "{names(bench, winners)} {if winners.size == 1 { "wins" } else { "share the win" }}"
  "The smallest change that gives a different winner is {size}: {moves}, and {outcome}."
}

fn describe_moves(start: Weights, changed: Weights) -> List<Text> {
  moved = Criterion.all.filter(criterion => changed.of(criterion) != start.of(criterion))
  moved.map(criterion => {
    (from, to) = (start.of(criterion), changed.of(criterion))
    verb = if to > from { "raise" } else { "lower" }
    "{verb} the {criterion.label.lower_ascii()} weight from {from} to {to}"
  })
}

fn names(bench: Bench, winners: [Contender]) -> Text {
  lots = bench.lots.values()
  in_a_list(winners.map(winner => hops.distinct_name(lots, winner.position)))
}

fn in_a_list(items: [Text]) -> Text {
  if items.size <= 1 { return items.join("") }
  "{items[..items.size - 1].join(", ")} and {items[items.size - 1]}"
}
