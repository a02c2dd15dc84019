import json
import random { Rng }
import test_tabs { BrowserTab, css, open_tab, role, wait }
import ./acting { describe_tinker, enter, scroll_across, scroll_down, tap_at }
import ./bench { Pairing }
import ./by_hand { blended_bench, one_of }
import ./example { example_bench, morning_star, old_friar }
import ./hops { Lot, Note, letter }
import ./marks { Criterion }
import ./opening { desktop, laptop, open_the_leaders_on, phone, put_on_the_page, six_columns }
import ./reading {
  letters, letters_in_sight, line, lot_names, places, saved_bench, scores, standings, thumbs,
  totals,
}

test "the three highest totals stay, in their order, and only while the switch is on" {
  expect leading_letters(six_columns()) == "DEF"
  expect sift(lay_out(six_columns()), false, []).shown.size == 6
}

test "columns that tie for third place stay" {
  var given = six_columns()
  given.add_blend(Pairing { first: 2, second: 3, share: 5 })
  expect leading_letters(given) == "DEFG"
  for criterion in Criterion.all { given.set_weight(criterion, 0) }
  expect leading_letters(given) == "ABCDEFG"
}

test "short lots with higher totals don't put away the winner, or anything else" {
  var given = example_bench()
  for _ in 0..2 { given.add_lot(morning_star) }
  expect leading_letters(given) == "ABCDEF"
}

test "a short lot and its short blend stay, though their totals are the lowest" {
  var given = six_columns()
  given.lots[3] = Lot { ..old_friar, stock: 0 }
  expect leading_letters(given) == "ACDEF"
}

test "on close benches, the same columns stay as in the plain model" {
  var put_away = 0
  for seed in 0..600 {
    given = blended_bench(u64(seed))
    showing = sift(lay_out(given), true, [])
    expect showing.shown.map(column => Int(column.position)) == by_hand.staying(given)
    put_away += showing.put_away.size
  }

  expect put_away > 100
}

test "the leaders keep their letters and colors, under a line that names the rest" with test_tabs {
  tab = open_the_leaders_on(laptop)
  expect letters(tab) == "DEF"
  expect tab.texts(css(".total :is(.ink-4, .ink-5, .ink-6)")) == ["208.7", "213.2", "207.0"]
  expect standings(tab) == ["4.5 points behind", "Best stand-in", "6.2 points behind"]
  expect line(tab) == ["Put away: A Wren’s Early, B North Beacon and C Old Friar."]

  tab.click("Add a blend")
  expect tab.texts(css(".this-blend p:not(.kicker)")) == ["50% Wren’s Early with 50% North Beacon"]
  for lot in ["A. Wren’s Early", "B. North Beacon", "C. Old Friar", "D. Morning Star"] {
    tab.type("First lot", lot)
  }

  tab.click("Cancel")
  expect letters(tab) == "DEF"
  tab.click("Leaders only")
  expect letters(tab) == "ABCDEF" and line(tab).is_empty()
}

test "the slip may offer a column that's put away, and Try it brings it back" with test_tabs {
  tab = open_the_leaders_on(laptop)
  tab.type("Citrus weight", "5")
  tab.type("Pine weight", "0")
  expect letters(tab) == "BEF" and totals(tab) == ["149.3", "163.2", "157.0"]
  expect tab.has_text(
    css(".sentence"),
    "2 notches: lower the supply weight from 3 to 1, and Morning Star wins.",
  )
  tab.click("Try it")
  expect letters(tab) == "DEF"
    and standings(tab)[0] == "Best stand-in"
    and totals(tab)[0] == "143.7"
}

test "adding a blend turns the switch off, and with no weights nothing is put away" with test_tabs {
  tab = open_the_leaders_on(laptop)
  tab.click("Add a blend")
  tab.type("First lot", "C. Old Friar")
  tab.click("Add to the bench")
  expect not tab.is_checked("Leaders only") and letters(tab) == "ABCDEFG"
  tab.click("Leaders only")
  expect letters(tab) == "DEFG" and totals(tab)[2..] == ["207.0", "207.0"]

  tab.type("Supply weight", "0")
  twin = "50% North Beacon with 50% Old Friar"
  expect line(tab) == ["Put away: B North Beacon, C Old Friar, F {twin} and G {twin}."]
  for criterion in Criterion.all { tab.type("{criterion.label} weight", "0") }
  expect tab.is_checked("Leaders only") and letters(tab) == "ABCDEFG" and line(tab).is_empty()
}

test "adding a lot turns the switch off, but a form that's refused doesn't" with test_tabs {
  tab = open_the_leaders_on(laptop)
  for control in ["Add a lot", "Add to the bench"] { tab.click(control) }
  expect tab.count(css(".leaders :checked")) == 1
  describe_tinker(tab)
  tab.click("Add to the bench")
  expect not tab.is_checked("Leaders only") and letters(tab) == "ABCDEFG"
}

test "when a leader is removed, the next takes its place" with test_tabs {
  tab = open_the_leaders_on(laptop)
  tab.click("Remove lot D")
  expect letters(tab) == "ADE" and totals(tab) == ["196.6", "213.2", "207.0"]
  for control in ["Remove blend E", "Remove blend D"] { tab.click(control) }
  expect tab.is_checked("Leaders only") and letters(tab) == "ABC" and line(tab).is_empty()
}

test "a leader that falls short stays with its reason, beside three that can win" with test_tabs {
  tab = open_the_leaders_on(laptop)
  enter(tab, "Stock of lot D", "1.8")
  expect letters(tab) == "DEFA"
  expect standings(tab)[0] == "Can’t cover one batch: its 1.8 kg is 0.36 kg short"
}

test "on a phone, a second score lands on the same lot as the first" with test_tabs {
  tab = open_the_leaders_on(phone)
  scroll_down(tab, 600.0)
  pine = tab.bounding_box("Pine of lot D: 1")
  tab.tap("Citrus of lot D: 3")
  expect lot_names(tab) == ["Morning Star"] and totals(tab) == ["194.7"] and thumbs(tab) == "DEFA"
  expect line(tab) == ["Put away: B North Beacon and C Old Friar."]
  tap_at(tab, pine)
  expect lot_names(tab) == ["Morning Star"] and totals(tab) == ["186.7"]

  tab.type("Supply weight", "4")
  expect thumbs(tab) == "AEF" and lot_names(tab) == ["Wren’s Early"]
  expect tab.texts(css(".thumb-index small")) == ["201.6", "223.2, the best", "217.0"]
  expect scores(tab, "lot A") == [4, 2, 4, 1]
}

test "a figure leaves its column and the focus in place, until Undo or Redo" with test_tabs {
  tab = open_the_leaders_on(desktop)
  tab.type("Alpha acid of lot D", "6")
  tab.click("Price of lot D")
  expect letters(tab) == "DEFA" and totals(tab)[0] == "196.4" and tab.is_focused("Price of lot D")
  tab.click("Undo")
  expect letters(tab) == "DEF"
  tab.click("Redo")
  expect letters(tab) == "AEF"
}

test "a change of shares leaves its blend in place, until the switch is turned on again"
    with test_tabs {
  tab = open_the_leaders_on(laptop)
  tab.type("Shares of blend F", "90% and 10%")
  expect letters(tab) == "DEFA" and totals(tab)[2] == "194.3"
  tab.set_printing(true)
  expect letters(tab) == "DEFA" and line(tab) == ["Put away: B North Beacon and C Old Friar."]
  tab.set_printing(false)
  for _ in 0..2 { tab.click("Leaders only") }
  expect letters(tab) == "ADE"
}

test "the switch isn't saved, shared between tabs or undone" with test_tabs {
  (tab, other) = (open_the_leaders_on(laptop), open_tab("/"))
  expect letters(tab) == "DEF" and tab.is_disabled("Undo")
  expect letters(other) == "ABCDEF" and not other.is_checked("Leaders only")
  other.type("Supply weight", "7")
  expect letters(tab) == "CEF"
  tab.reload()
  expect letters(tab) == "ABCDEF" and not tab.is_checked("Leaders only")
}

test "on close benches, the switch changes nothing but which columns show" with test_tabs {
  set_time_limit(120s)
  tab = open_tab("/")
  benches = List
    .filled_by(100, seed => blended_bench(u64(seed)))
    .filter(given => by_hand.staying(given).size < given.lots.size + given.blends.size)
  for given in benches[..10] {
    put_on_the_page(tab, given)
    staying = by_hand.staying(given)
    cells = staying.map(position => ".lot.ink-{position + 1}").join(", ")
    (whole, kept) = (tab.texts(css("main")), tab.texts(css(".slip, .verso, {cells}")))

    tab.click("Leaders only")
    expect tab.texts(css(".slip, .verso, .lot")) == kept
    expect tab.stored(:local, "stand-in-hop") == json.encode(given)
    tab.click("Leaders only")
    expect tab.texts(css("main")) == whole
  }
}

test "in any session, entries only add columns at the end, and other changes leave the leaders"
    with test_tabs {
  set_time_limit(120s)
  var rng = random.new(u64(each(0..4))), shown: List<Int> = [3, 4, 5], spared = 0
  (tab, other) = (open_the_leaders_on(laptop), open_tab("/"))
  for _ in 0..30 {
    if rng.chance(0.7) {
      make_an_entry(if rng.chance(0.8) { tab } else { other }, one_of(edit rng, shown), edit rng)
    } else {
      make_another_change(tab, other, edit rng)
      shown.clear()
    }

    leading = by_hand.staying(saved_bench(tab))
    shown.append(leading.filter(at => not shown.has(at)))
    expect letters(tab) == shown.map(at => letter(at)).join("") and thumbs(tab) == letters(tab)
    spared += shown.size - leading.size
  }

  expect spared > 0
}

test "in any window, no entry moves a column sideways, and each is as wide as with the switch off"
    with test_tabs {
  set_time_limit(120s)
  (width, blends) = each((740, 2), (1024, 2), (1111, 0), (1280, 1), (1920, 0), (1920, 2))
  var rng = random.new(u64(width + blends)), given = six_columns(), came_back = 0
  for id in given.blends.keys()[blends..] { given.remove_blend(id) }
  (tab, other) = (open_tab("/"), open_tab("/"))
  tab.resize(width, 900)
  put_on_the_page(tab, given)
  usual_width = places(tab)[0].1
  tab.click("Leaders only")
  for step in 0..12 {
    if step % 4 == 0 {
      put_on_the_page(tab, given)
      for _ in 0..2 { tab.click("Leaders only") }
    }

    // The book may be turned to either end, and she works on a column that's in sight.
    scroll_across(tab, if rng.chance(0.5) { 1000.0 } else { -1000.0 })
    (before, order, in_sight) = (places(tab), letters(tab), letters_in_sight(tab))
    position =
      one_of(edit rng, List.filled_by(6, at => at).filter(at => in_sight.contains(letter(at))))
    make_an_entry(if rng.chance(0.8) { tab } else { other }, position, edit rng)
    wait(1s)
    after = places(tab)
    expect letters(tab).starts_with(order) and after[..before.size] == before

    // With the switch off, the columns share out the fractions of a pixel.
    expect after.all(place => (place.1 - usual_width).abs() < 0.1)
    came_back += after.size - before.size
  }

  expect came_back > 0
}

// Changes a score, a figure or the shares of the original, or of one of the six columns.
fn make_an_entry(tab: BrowserTab, position: Size, edit rng: Rng) {
  (note, score) = (Note.all[rng.below(4)].label, rng.below(6))
  figure = "{one_of(edit rng, [1, 6, 14, 40])}"
  if rng.chance(0.1) {
    tab.click("{note} of the original: {score}")
  } else if rng.chance(0.2) {
    fields = [
      "Name of the original",
      "Alpha acid of the original",
      "Price of the original",
      "Amount of the original in one batch",
      "Batches wanted",
    ]
    enter(tab, fields[rng.below(5)], figure)
  } else if position >= 4 {
    share = 10 + 10 * rng.below(9)
    tab.type("Shares of blend {letter(position)}", "{share}% and {100 - share}%")
  } else if rng.chance(0.5) {
    tab.click("{note} of lot {letter(position)}: {score}")
  } else {
    field = ["Name", "Alpha acid", "Price", "Stock"][rng.below(4)]
    enter(tab, "{field} of lot {letter(position)}", figure)
  }
}

fn make_another_change(tab: BrowserTab, other: BrowserTab, edit rng: Rng) {
  control = ["Undo", "Redo", "Try it", "Leaders only"][rng.below(4)]
  if control == "Leaders only" {
    for _ in 0..2 { tab.click(control) }
  } else if tab.is_visible(role(:button, control)) and tab.is_enabled(role(:button, control)) {
    tab.click(role(:button, control))
  } else {
    slider = "{Criterion.all[rng.below(6)].label} weight"
    weight = tab.value(slider).to_int() else panic("a weight is a number")
    (if rng.chance(0.5) { tab } else { other }).type(slider, "{(weight + 1 + rng.below(10)) % 11}")
  }
}

fn leading_letters(given: Bench) -> Text {
  sift(lay_out(given), true, []).shown.map(column => letter(column.position)).join("")
}
