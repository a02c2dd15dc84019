// Puts the result into words: which lot or blend wins, and the smallest change that would pick
// another.
import ./bench { Bench }
import ./candidates { Candidate, covers_a_batch }
import ./columns { lay_out }
import ./contest { Contender, find_contenders, is_winner }
import ./hops { Original }
import ./marks { Criterion, Marks, marks_for }
import ./names { full_name, part_names, told_apart }
import ./upset { is_upset, smallest_upset }
import ./weights { Weight, Weights }

// `caveat` says that the winner runs out early. `suggestion` has the weights that the sentence
// describes, if it describes any.
pub data Verdict {
  headline: Text,
  caveat: Text? = none,
  sentence: Text,
  suggestion: Weights? = none,
}

pub fn judge(bench: Bench) -> Verdict {
  // The headline names the winners, and no other candidate.
  spec winning = winners_at(bench, bench.weights)
  claim result.headline == match winning.size {
    0 if bench.lots.is_empty() => "There’s nothing to compare yet."
    0 => "No {kinds(bench)} can cover one batch."
    1 => "{list_names(bench, winning)} is the best stand-in."
    _ if bench.weights.best_possible() == 0 => "With every weight at zero, it’s a tie."
    else => "{list_names(bench, winning)} tie for first."
  }

  claim result.caveat == caveat_for(bench, winning)

  // The suggestion unseats a winner. There's one whenever that can be done, and none is nearer.
  claim if result.suggestion is some(changed) { unseats(bench, changed) }
  claim every other: Weights {
    if unseats(bench, other) {
      result.suggestion is some(changed)
        and bench.weights.notches_to(changed) <= bench.weights.notches_to(other)
    }
  }

  // Of changes that are equally small, it's the one that `smallest_upset` prefers.
  claim result.suggestion
    == smallest_upset(find_contenders(bench.original, bench.candidates()), bench.weights)

  // The sentence is about the change that "Try it" makes.
  claim if result.suggestion is some(changed) { result.sentence == describe_upset(bench, changed) }
  claim if result.suggestion is none and not winning.is_empty() {
    result.sentence.starts_with("No change of priorities would give a different winner: ")
  }

  // The only recursion is in `letter`, which goes one call deeper for each letter.
  claim never panics except ["deep recursion"]
  claim terminates

  if bench.lots.is_empty() {
    return Verdict {
      headline: "There’s nothing to compare yet.",
      sentence: "Add a lot, and it’s judged against the original.",
    }
  }

  contenders = find_contenders(bench.original, bench.candidates())
  if contenders.is_empty() {
    return Verdict {
      headline: "No {kinds(bench)} can cover one batch.",
      sentence: "So none wins, whatever your priorities.",
    }
  }

  prove every other: Weights {
    unseats(bench, other) == is_upset(contenders, bench.weights, other)
  } by {
    an_upset_unseats(bench, other)
  }

  suggestion = smallest_upset(contenders, bench.weights)
  sentence = match suggestion {
    some(changed) => describe_upset(bench, changed)
    none =>
      "No change of priorities would give a different winner: {why_settled(bench, contenders)}."
  }

  winners = winners_at(bench, bench.weights)
  Verdict {
    headline: announce(bench, winners),
    caveat: caveat_for(bench, winners),
    sentence,
    suggestion,
  }
}

// Whether a candidate that wins now wouldn't at the changed weights.
spec fn unseats(bench: Bench, changed: Weights) -> Bool {
  any position in 0..bench.candidates().size {
    is_winner(bench.original, bench.candidates(), bench.weights, position)
      and not is_winner(bench.original, bench.candidates(), changed, position)
  }
}

proof fn an_upset_unseats(bench: Bench, changed: Weights) {
  spec contenders = find_contenders(bench.original, bench.candidates())
  claim unseats(bench, changed) == is_upset(contenders, bench.weights, changed)

  an_upset_unseats_among(bench.original, bench.candidates(), bench.weights, changed)
}

proof fn an_upset_unseats_among(
  original: Original,
  candidates: [Candidate],
  start: Weights,
  changed: Weights,
) {
  claim is_upset(find_contenders(original, candidates), start, changed)
    == any position in 0..candidates.size {
      is_winner(original, candidates, start, position)
        and not is_winner(original, candidates, changed, position)
    }
}

// The positions of the columns that would carry a stamp at these weights.
fn winners_at(bench: Bench, weighted: Weights) -> List<Size> {
  spec shown = lay_out(Bench { ..bench, weights: weighted })
  claim every position, column in shown { result.has(position) == column.is_winning() }

  // The slip never sends the brewer to a candidate whose column says that it's short.
  claim every winner in result {
    winner < shown.size and shown[winner].standing is not :short(_)
  }

  contest.winners(bench.original, bench.candidates(), weighted)
}

fn announce(bench: Bench, winners: [Size]) -> Text {
  if winners.size == 1 { return "{list_names(bench, winners)} is the best stand-in." }
  if bench.weights.best_possible() == 0 { return "With every weight at zero, it’s a tie." }
  "{list_names(bench, winners)} tie for first."
}

fn caveat_for(bench: Bench, winners: [Size]) -> Text? {
  require winners.all(winner => winner < bench.lots.size + bench.blends.size)

  // There's one exactly when a sole winner's column shows too few batches, and it gives that count.
  spec shown = lay_out(bench)
  spec all = bench.original.batches_wanted
  claim if winners.size == 1 and shown[winners[0]].batches < all {
    result == "It covers {shown[winners[0]].batches} of the {all} batches wanted."
  } else {
    result is none
  }

  [only] = winners else return none
  covered = bench.candidates()[only].batches(bench.original)
  wanted = bench.original.batches_wanted
  if covered >= wanted { return none }
  "It covers {covered} of the {wanted} batches wanted."
}

// It says "here", since a blend that she hasn't added might do better.
fn kinds(bench: Bench) -> Str {
  if bench.blends.is_empty() { "lot" } else { "lot or blend here" }
}

fn why_settled(bench: Bench, contenders: [Contender]) -> Text {
  if contenders.size == 1 { return "no other {kinds(bench)} can cover a batch" }
  "no other {kinds(bench)} that covers a batch has a better mark for anything"
}

fn describe_upset(bench: Bench, changed: Weights) -> Text {
  spec winning = winners_at(bench, changed)
  spec verb = if winning.size == 1 { "wins" } else { "share the win" }
  spec notches = bench.weights.notches_to(changed).with_noun("notch", "notches")
  claim result.starts_with("The smallest change that gives a different winner is {notches}: ")
  claim result.ends_with(", and {list_names(bench, winning)} {verb}.")

  size = bench.weights.notches_to(changed).with_noun("notch", "notches")
  moves = in_a_list(describe_moves(bench.weights, changed))
  winners = winners_at(bench, changed)
  outcome =
    "{list_names(bench, winners)} {if winners.size == 1 { "wins" } else { "share the win" }}"
  "The smallest change that gives a different winner is {size}: {moves}, and {outcome}."
}

fn describe_moves(start: Weights, changed: Weights) -> List<Text> {
  // Following the words by hand reaches the changed weights: each slider that moves is named, with
  // its direction and both notches, and there are no other moves.
  claim result.size == Criterion.all.count(slider => changed.of(slider) != start.of(slider))
  claim every slider: Criterion {
    spec (here, there) = (start.of(slider), changed.of(slider))
    there == here or result.has(describe_move(slider.label.lower_ascii(), here, there))
  }

  moved = Criterion.all.filter(criterion => changed.of(criterion) != start.of(criterion))
  moved.map(
    slider => describe_move(slider.label.lower_ascii(), start.of(slider), changed.of(slider))
  )
}

fn describe_move(label: Str, from: Weight, to: Weight) -> Text {
  claim if to > from { result == "raise the {label} weight from {from} to {to}" }
  claim if to < from { result == "lower the {label} weight from {from} to {to}" }

  verb = if to > from { "raise" } else { "lower" }
  "{verb} the {label} weight from {from} to {to}"
}

fn list_names(bench: Bench, winners: [Size]) -> Text {
  require winners.all(winner => winner < bench.lots.size + bench.blends.size)
  claim if winners is [only] { result == distinct_names(bench)[only] }

  distinct = distinct_names(bench)
  in_a_list(winners.map(winner => distinct[winner]))
}

// What the slip calls each column.
fn distinct_names(bench: Bench) -> List<Text> {
  claim result.size == bench.lots.size + bench.blends.size
  claim every position, lot in bench.lots.values() {
    result[position] == lot.name
      or result[position] == "{lot.name} ({names.label(:lot(lot), position)})"
  }

  (candidates, parts) = (bench.candidates(), part_names(bench.lots.values()))
  told_apart(candidates, candidates.map(candidate => full_name(candidate, parts)))
}

fn in_a_list(items: [Text]) -> Text {
  if items.size <= 1 { return items.join("") }
  "{items[..items.size - 1].join(", ")} and {items[items.size - 1]}"
}

pub proof fn the_slip_names_the_best_stand_in(bench: Bench, position: Size) {
  spec shown = lay_out(bench)
  spec is_stamped = position < shown.size and shown[position].standing == :wins
  claim if judge(bench) returns slip {
    if is_stamped {
      slip.headline == "{distinct_names(bench)[position]} is the best stand-in."
    }
  }

  if is_stamped {
    winning = winners_at(bench, bench.weights)
    prove winning.size == 1 and winning[0] == position
  }
}

// This is the reason that the sentence gives when there's nothing to suggest.
pub proof fn a_settled_winner_is_outmarked_in_nothing(
  bench: Bench,
  winner: Size,
  rival: Size,
  criterion: Criterion,
) {
  spec original = bench.original
  spec candidates = bench.candidates()

  require is_winner(original, candidates, bench.weights, winner)
  require rival < candidates.size and covers_a_batch(original, candidates[rival])

  claim if judge(bench).suggestion is none {
    marks_for(original, candidates[rival]).of(criterion)
      <= marks_for(original, candidates[winner]).of(criterion)
  }

  // Otherwise the rival would be ahead with all the weight on that one criterion.
  nothing = Weights { citrus: 0, pine: 0, fruit: 0, earth: 0, cost: 0, supply: 0 }
  prove if judge(bench).suggestion is none { not unseats(bench, nothing.moved(criterion, 1)) }

  prove every earned: Marks {
    nothing.moved(criterion, 1).total(earned) == earned.of(criterion)
  }
}
