import ./by_hand { blended_bench, close_bench, columns_of, slid, sliders }
import ./example { example_bench, morning_star, north_beacon, old_friar, priorities, wrens_early }
import ./hops { Aroma, Lot }

const opening = "The smallest change that gives a different winner is"
const no_change = "No change of priorities would give a different winner:"

fn verdict_on(lots: [Lot], weighted: Weights = priorities) -> Verdict {
  var filled = Bench { ..example_bench(), lots: Map(), weights: weighted }
  for lot in lots { filled.add_lot(lot) }

  judge(filled)
}

test "a change that takes two sliders names both" {
  // It's 37 points behind. Dropping pine makes up 24, and each notch of supply another 5.
  rough = Lot {
    ..wrens_early,
    name: "Rough",
    stock: 50,
    aroma: Aroma { citrus: 2, pine: 5, fruit: 4, earth: 1 },
  }

  expect verdict_on([wrens_early, rough]).sentence
    == "{opening} 7 notches: lower the pine weight from 4 to 0 and raise the supply weight from 3 to 6, and Rough wins."
}

test "a tie is called a tie, and the sentence says how to break it" {
  swapped = Lot {
    ..wrens_early,
    name: "Wren’s Late",
    aroma: Aroma { citrus: 4, pine: 3, fruit: 3, earth: 1 },
  }

  found = verdict_on([wrens_early, swapped])
  expect found.headline == "Wren’s Early and Wren’s Late tie for first."
  expect found.sentence
    == "{opening} 1 notch: lower the pine weight from 4 to 3, and Wren’s Late wins."
}

test "lots of one name are told apart, and may take the lead together" {
  sentence = verdict_on([wrens_early, north_beacon, north_beacon]).sentence
  expect sentence.ends_with("and North Beacon (lot B) and North Beacon (lot C) share the win.")
}

test "namesakes are told apart even if one is short, or is written in capitals" {
  namesake = Lot { ..morning_star, name: "OLD FRIAR" }
  expect verdict_on([namesake, old_friar]).headline == "Old Friar (lot B) is the best stand-in."
}

test "namesakes are told apart even if one has a space too many" {
  found = verdict_on([wrens_early, Lot { ..north_beacon, name: "Wren’s  Early" }])
  expect found.headline == "Wren’s Early (lot A) is the best stand-in."
  expect found.sentence.ends_with("Early (lot B) wins.")
}

test "a blend that's added twice ties with itself, and the slip gives both letters" {
  var given = example_bench()
  for _ in 0..2 {
    given.add_blend(bench.Pairing { first: 1, second: 4, share: 2 })
  }

  name = "20% Wren’s Early with 80% Morning Star"
  expect judge(given).headline == "{name} (blend E) and {name} (blend F) tie for first."
  expect judge(given).caveat is none
}

test "with every weight at zero, one notch picks a winner" {
  nothing = Weights { citrus: 0, pine: 0, fruit: 0, earth: 0, cost: 0, supply: 0 }
  found = verdict_on([old_friar, wrens_early], weighted: nothing)
  expect found.headline == "With every weight at zero, it’s a tie."
  expect found.sentence
    == "{opening} 1 notch: raise the citrus weight from 0 to 1, and Wren’s Early wins."
}

test "when nothing would change the winner, the sentence says why" {
  alone = verdict_on([morning_star, old_friar])
  expect alone.headline == "Old Friar is the best stand-in."
  expect alone.sentence == "{no_change} no other lot can cover a batch."

  outclassed = verdict_on([old_friar, Lot { ..old_friar, name: "Dear Friar", price: 40 }])
  expect outclassed.sentence
    == "{no_change} no other lot that covers a batch has a better mark for anything."
  expect outclassed.suggestion is none
}

test "there may be no winner" {
  expect verdict_on([morning_star]).headline == "No lot can cover one batch."
  expect verdict_on([]).headline == "There’s nothing to compare yet."
}

test "on any bench, following the suggestion takes the stamp off a winner" (given: Bench) {
  changed = judge(given).suggestion else return
  (before, after) = (columns.lay_out(given), columns.lay_out(Bench { ..given, weights: changed }))
  expect before.any(column => column.is_winning() and not after[column.position].is_winning())
}

test "on any bench, the slip says what the plain model does" (given: Bench) { check_slip(given) }

test "on a close bench, the slip says what the plain model does" (seed: u64) {
  check_slip(close_bench(seed))
  check_slip(blended_bench(seed))
}

test "close benches bring out every kind of verdict, and each is right" {
  var said = ""
  for seed in 0..2000 {
    given = close_bench(u64(seed))
    check_slip(given)
    said.add("{judge(given).headline} {judge(given).sentence} ")
  }

  for words in [
    "nothing to compare",
    "No lot can cover",
    "is the best stand-in",
    "tie for first",
    "every weight at zero",
    "no other lot can cover",
    "a better mark for anything",
    "1 notch:",
    "share the win",
    " and lower the",
    ", raise the",
    "Ash, Birch and",
  ] {
    expect said.contains(words)
  }
}

fn check_slip(given: Bench) {
  (slip, start) = (judge(given), sliders(given.weights))
  winning = by_hand.winners(given, start)
  kind = if given.blends.size > 0 { "lot or blend here" } else { "lot" }
  expect slip.headline == match winning.size {
    0 if given.lots.is_empty() => "There’s nothing to compare yet."
    0 => "No {kind} can cover one batch."
    1 => "{listed_names(given, winning)} is the best stand-in."
    _ if start.sum() == 0 => "With every weight at zero, it’s a tie."
    else => "{listed_names(given, winning)} tie for first."
  }

  wanted = given.original.batches_wanted
  covered = winning.map(winner => by_hand.batches(given.original, columns_of(given)[winner]))
  if covered is [count] and count < wanted {
    expect slip.caveat == "It covers {count} of the {wanted} batches wanted."
  } else {
    expect slip.caveat is none
  }

  expect (slip.suggestion is none) == is_settled(given, winning)
  in_the_running = columns_of(given).count(column => not by_hand.is_short(given.original, column))
  expect slip.sentence == match slip.suggestion {
    some(changed) => sentence_for(given, sliders(changed))
    none if given.lots.is_empty() => "Add a lot, and it’s judged against the original."
    none if in_the_running == 0 => "So none wins, whatever your priorities."
    none if in_the_running == 1 => "{no_change} no other {kind} can cover a batch."
    none => "{no_change} no other {kind} that covers a batch has a better mark for anything."
  }

  suggested = sliders(slip.suggestion else return)
  expect not all_still_win(given, winning, suggested)
  for slider in 0..6 {
    for notch in 0..=10 {
      if (notch - start[slider]).abs() < distance(start, suggested) {
        expect all_still_win(given, winning, slid(start, slider, notch))
      }
    }
  }
}

// A column that wins on each criterion alone wins on any mixture of them.
fn is_settled(given: Bench, winning: [Int]) -> Bool {
  [0, 1, 2, 3, 4, 5].all(slider => all_still_win(given, winning, slid([0; 6], slider, 1)))
}

fn all_still_win(given: Bench, winning: [Int], setting: [Int]) -> Bool {
  after = by_hand.winners(given, setting)
  winning.all(winner => after.has(winner))
}

fn distance(start: [Int], end: [Int]) -> Int {
  List.filled_by(6, at => (end[at] - start[at]).abs()).sum()
}

fn sentence_for(given: Bench, end: [Int]) -> Text {
  start = sliders(given.weights)
  var moves = List<Text>()
  for at, criterion in by_hand.criteria {
    move = "the {criterion} weight from {start[at]} to {end[at]}"
    if end[at] > start[at] { moves.push("raise {move}") }
    if end[at] < start[at] { moves.push("lower {move}") }
  }

  winning = by_hand.winners(given, end)
  size = distance(start, end).with_noun("notch", "notches")
  verb = if winning.size > 1 { "share the win" } else { "wins" }
  "{opening} {size}: {listed(moves)}, and {listed_names(given, winning)} {verb}."
}

fn listed_names(given: Bench, positions: [Int]) -> Text {
  listed(positions.map(position => distinct_names(given)[position]))
}

fn listed(items: [Text]) -> Text {
  var text = ""
  for at, item in items {
    if at > 0 {
      text.add(if at == items.size - 1 { " and " } else { ", " })
    }

    text.add(item)
  }

  text
}
