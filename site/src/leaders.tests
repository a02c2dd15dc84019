import ./bench { Pairing }
import ./by_hand { blended_bench }
import ./example { example_bench, morning_star, old_friar }
import ./hops { Lot, letter }
import ./marks { Criterion }
import ./reading { six_columns }

test "the three highest totals stay, in their order, and only while the switch is on" {
  expect leading_letters(six_columns()) == "DEF"
  expect sift(lay_out(six_columns()), false).shown.size == 6
}

test "columns that tie for third place stay" {
  var given = six_columns()
  given.add_blend(Pairing { first: 2, second: 3, share: 5 })
  expect leading_letters(given) == "DEFG"
  for criterion in Criterion.all { given.set_weight(criterion, 0) }
  expect leading_letters(given) == "ABCDEFG"
}

test "short lots with higher totals don't put away the winner, or anything else" {
  var given = example_bench()
  for _ in 0..2 { given.add_lot(morning_star) }
  expect leading_letters(given) == "ABCDEF"
}

test "a short lot and its short blend stay, though their totals are the lowest" {
  var given = six_columns()
  given.lots[3] = Lot { ..old_friar, stock: 0 }
  expect leading_letters(given) == "ACDEF"
}

test "on close benches, the same columns stay as in the plain model" {
  var put_away = 0
  for seed in 0..600 {
    given = blended_bench(u64(seed))
    showing = sift(lay_out(given), true)
    expect showing.shown.map(column => Int(column.position)) == by_hand.staying(given)
    put_away += showing.put_away.size
  }

  expect put_away > 100
}

fn leading_letters(given: Bench) -> Text {
  sift(lay_out(given), true).shown.map(column => letter(column.position)).join("")
}
