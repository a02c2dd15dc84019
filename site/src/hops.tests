import ./example { old_friar }

type Row = Int where 0 <= it <= 3
type Spelling = Int where 0 <= it <= 3

// A reader takes the spellings in a row for one name. The last row's look lettered already.
const spellings: List<List<Text>> = [
  ["Old Friar", "old  friar", "Old\u{a0}Friar", "Old Fri\u{ad}ar"],
  ["Mittelfrüh", "MITTELFRÜH", "Mittelfru\u{308}h", "Mittel\u{200b}früh"],
  ["Wren’s Early", "Wren's Early", "WREN'S EARLY", "Wren’s\tEarly"],
  ["Old Friar (lot A)", "Old Friar (lot B)", "Old Friar (LOT  C)", "Mittelfrüh (lot A)"],
]

test "a name gets its letter exactly when it could be taken for another lot's" (
  picks: List<(Row, Spelling)>,
) {
  lots = picks.map(((row, spelling)) => Lot { ..old_friar, name: spellings[row][spelling] })
  for position, (row, _) in picks {
    (name, shown) = (lots[position].name, distinct_name(lots, position))
    if row == 3 or picks.count(other => other.0 == row) > 1 {
      expect shown.starts_with(name) and shown.ends_with(" (lot {letter(position)})")
    } else {
      expect shown == name
    }
  }
}

test "no two lots have the same letter" {
  expect Set.of(List.filled_by(1000, position => letter(position))).size == 1000
}
