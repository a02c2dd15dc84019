import ./blending { blend_of }
import ./example { old_friar }

type Row = Int where 0 <= it <= 3
type Spelling = Int where 0 <= it <= 3

// A reader takes the spellings in a row for one name. The last row's look lettered already.
const spellings: List<List<Text>> = [
  ["Old Friar", "old  friar", "Old\u{a0}Friar", "Old Fri\u{ad}ar"],
  ["Mittelfrüh", "MITTELFRÜH", "Mittelfru\u{308}h", "Mittel\u{200b}früh"],
  ["Wren’s Early", "Wren's Early", "WREN'S EARLY", "Wren’s\tEarly"],
  ["Old Friar (lot A)", "Old Friar (lot B)", "Old Friar (LOT  C)", "Mittelfrüh (lot A)"],
]

test "a name gets its letter exactly when it could be taken for another lot's" (
  picks: List<(Row, Spelling)>,
) {
  lots = picks.map(((row, spelling)) => Lot { ..old_friar, name: spellings[row][spelling] })
  for position, (row, _) in picks {
    (name, shown) = (lots[position].name, part_names(lots)[position])
    if row == 3 or picks.count(other => other.0 == row) > 1 {
      expect shown.starts_with(name) and shown.ends_with(" (lot {letter(position)})")
    } else {
      expect shown == name
    }
  }
}

test "no two lots have the same letter" {
  expect Set.of(List.filled_by(1000, position => letter(position))).size == 1000
}

test "a blend's name says which of two namesakes is in it" {
  lots = [example.wrens_early, old_friar, old_friar]
  expect full_name(:blend(blend_of(lots, 0, 2, 3)), part_names(lots))
    == "30% Wren’s Early with 70% Old Friar (lot C)"
}

test "blends that read alike are told apart by letter, and from a lot that's named like them" {
  even = "50% Ash with 50% Birch"
  lots = ["Ash", "Birch", "50% Ash with 50% Birch"].map(name => Lot { ..old_friar, name })
  candidates =
    unblended(lots) + [5, 4, 5].map(share => Candidate.blend(blend_of(lots, 0, 1, share)))
  expect told_apart(
    candidates,
    candidates.map(candidate => full_name(candidate, part_names(lots))),
  )[2..] == ["{even} (lot C)", "{even} (blend D)", "40% Ash with 60% Birch", "{even} (blend F)"]
}
