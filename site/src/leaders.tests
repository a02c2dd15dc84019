// Which columns "Leaders only" shows. coming_back.tests has those that an entry brings back.
import json
import test_tabs { css, open_tab }
import ./acting { describe_tinker }
import ./bench { Pairing }
import ./by_hand { blended_bench }
import ./example { example_bench, morning_star, old_friar }
import ./hops { Lot, letter }
import ./marks { Criterion }
import ./opening { desktop, laptop, open_on, open_the_leaders_on, put_on_the_page, six_columns }
import ./reading { headline, letters, put_away_line, standings, totals }

test "the three highest totals stay, in their order, and only while the switch is on" {
  expect leading_letters(six_columns()) == "DEF"
  expect sift(lay_out(six_columns()), false, []).shown.size == 6
}

test "columns that tie for third place stay" {
  var given = six_columns()
  given.add_blend(Pairing { first: 2, second: 3, share: 5 })
  expect leading_letters(given) == "DEFG"
  for criterion in Criterion.all { given.set_weight(criterion, 0) }
  expect leading_letters(given) == "ABCDEFG"
}

test "short lots with higher totals don't put away the winner, or anything else" {
  var given = example_bench()
  for _ in 0..2 { given.add_lot(morning_star) }
  expect leading_letters(given) == "ABCDEF"
}

test "a short lot and its short blend stay, though their totals are the lowest" {
  var given = six_columns()
  given.lots[3] = Lot { ..old_friar, stock: 0 }
  expect leading_letters(given) == "ACDEF"
}

test "on close benches, the same columns stay as in the plain model" {
  var put_away = 0
  for seed in 0..600 {
    given = blended_bench(u64(seed))
    showing = sift(lay_out(given), true, [])
    expect showing.shown.map(column => Int(column.position)) == by_hand.staying(given)
    put_away += showing.put_away.size
  }

  expect put_away > 100
}

test "the leaders keep their letters and colors, under a line that names the rest" with test_tabs {
  tab = open_the_leaders_on(laptop)
  expect letters(tab) == "DEF"
  expect tab.texts(css(".total :is(.ink-4, .ink-5, .ink-6)")) == ["208.7", "213.2", "207.0"]
  expect standings(tab) == ["4.5 points behind", "Best stand-in", "6.2 points behind"]
  expect put_away_line(tab) == ["Put away: A Wren’s Early, B North Beacon and C Old Friar."]

  tab.click("Add a blend")
  expect tab.texts(css(".this-blend p:not(.kicker)")) == ["50% Wren’s Early with 50% North Beacon"]
  for lot in ["A. Wren’s Early", "B. North Beacon", "C. Old Friar", "D. Morning Star"] {
    tab.type("First lot", lot)
  }

  tab.click("Cancel")
  expect letters(tab) == "DEF"
  tab.click("Leaders only")
  expect letters(tab) == "ABCDEF" and put_away_line(tab).is_empty()
}

test "the slip may offer a column that's put away, and Try it brings it back" with test_tabs {
  tab = open_the_leaders_on(laptop)
  tab.type("Citrus weight", "5")
  tab.type("Pine weight", "0")
  expect letters(tab) == "BEF" and totals(tab) == ["149.3", "163.2", "157.0"]
  expect tab.has_text(
    css(".sentence"),
    "2 notches: lower the supply weight from 3 to 1, and Morning Star wins.",
  )
  tab.click("Try it")
  expect letters(tab) == "DEF"
    and standings(tab)[0] == "Best stand-in"
    and totals(tab)[0] == "143.7"
}

test "adding a blend turns the switch off, and with no weights nothing is put away" with test_tabs {
  tab = open_the_leaders_on(laptop)
  tab.click("Add a blend")
  tab.type("First lot", "C. Old Friar")
  tab.click("Add to the bench")
  expect not tab.is_checked("Leaders only") and letters(tab) == "ABCDEFG"
  tab.click("Leaders only")
  expect letters(tab) == "DEFG" and totals(tab)[2..] == ["207.0", "207.0"]

  tab.type("Supply weight", "0")
  twin = "50% North Beacon with 50% Old Friar"
  expect put_away_line(tab) == ["Put away: B North Beacon, C Old Friar, F {twin} and G {twin}."]
  for criterion in Criterion.all { tab.type("{criterion.label} weight", "0") }
  expect tab.is_checked("Leaders only")
    and letters(tab) == "ABCDEFG"
    and put_away_line(tab).is_empty()
}

test "adding a lot turns the switch off, but a form that's refused doesn't" with test_tabs {
  tab = open_the_leaders_on(laptop)
  for control in ["Add a lot", "Add to the bench"] { tab.click(control) }
  expect tab.count(css(".leaders :checked")) == 1
  describe_tinker(tab)
  tab.click("Add to the bench")
  expect not tab.is_checked("Leaders only") and letters(tab) == "ABCDEFG"
}

test "when a leader is removed, the next takes its place" with test_tabs {
  tab = open_the_leaders_on(laptop)
  tab.click("Remove lot D")
  expect letters(tab) == "ADE" and totals(tab) == ["196.6", "213.2", "207.0"]
  for control in ["Remove blend E", "Remove blend D"] { tab.click(control) }
  expect tab.is_checked("Leaders only") and letters(tab) == "ABC" and put_away_line(tab).is_empty()
}

test "the switch isn't saved, shared between tabs or undone" with test_tabs {
  (tab, other) = (open_the_leaders_on(laptop), open_tab("/"))
  expect letters(tab) == "DEF" and tab.is_disabled("Undo")
  expect letters(other) == "ABCDEF" and not other.is_checked("Leaders only")
  other.type("Supply weight", "7")
  expect letters(tab) == "CEF"
  tab.reload()
  expect letters(tab) == "ABCDEF" and not tab.is_checked("Leaders only")
}

test "on close benches, the switch changes nothing but which columns show" with test_tabs {
  set_time_limit(120s)
  tab = open_tab("/")
  benches = List
    .filled_by(100, seed => blended_bench(u64(seed)))
    .filter(given => by_hand.staying(given).size < given.lots.size + given.blends.size)
  for given in benches[..10] {
    put_on_the_page(tab, given)
    staying = by_hand.staying(given)
    cells = staying.map(position => ".column.ink-{position + 1}").join(", ")
    (whole, kept) = (tab.texts(css("main")), tab.texts(css(".slip, .verso, {cells}")))

    tab.click("Leaders only")
    expect tab.texts(css(".slip, .verso, .column")) == kept
    expect tab.stored(:local, "stand-in-hop") == json.encode(given)
    tab.click("Leaders only")
    expect tab.texts(css("main")) == whole
  }
}

test "the ninth column has the first's ink, and four that tie all stay" with test_tabs {
  set_time_limit(120s)
  tab = open_on(desktop, six_columns())
  for _ in 0..3 {
    for control in ["Add a blend", "Add to the bench"] { tab.click(control) }
  }

  inked = List.filled_by(8, at => tab.texts(css(".thumb-index .ink-{at + 1}")).join(""))
  expect inked == ["AI", "B", "C", "D", "E", "F", "G", "H"]

  tab.click("Leaders only")
  expect letters(tab) == "EGHI" and totals(tab) == ["213.2", "213.2", "213.2", "213.2"]
  expect standings(tab).all(standing => standing == "Tied for first")
  expect tab.has_text(css(".sentence"), "lower the supply weight from 3 to 2")

  tab.click("Try it")
  expect letters(tab) == "DEGHI" and totals(tab) == ["206.2", "203.2", "203.2", "203.2", "203.2"]
  expect headline(tab) == "Morning Star is the best stand-in."
}

fn leading_letters(given: Bench) -> Text {
  sift(lay_out(given), true, []).shown.map(column => letter(column.position)).join("")
}
