// Under "Leaders only", a column that a score, a figure or a change of shares brings back stands
// last. Nothing else moves or is put away, until a change of another kind.
import random { Rng }
import test_tabs { BrowserTab, css, open_tab, role, wait }
import ./acting { click_at, enter, point_at_notch, scroll_across, scroll_down, swipe, tap_at }
import ./by_hand { one_of }
import ./hops { Note, letter }
import ./marks { Criterion }
import ./opening {
  desktop, laptop, open_on, open_the_leaders_on, phone, put_on_the_page, six_columns, touch_screen,
}
import ./reading {
  column_names, letters, letters_in_sight, places, put_away_line, saved_bench, scores, standings,
  thumbs, totals,
}

with test_tabs

test "on a tablet, a second score lands on the same lot as the first" {
  set_time_limit(120s)
  (width, height) = each((1024, 768), (820, 1180))
  tab = open_the_leaders_on(touch_screen(width, height))
  scroll_down(tab, 600.0)
  (before, pine) = (places(tab), tab.bounding_box("Pine of lot D: 1"))
  tab.tap("Citrus of lot D: 3")
  expect letters(tab) == "DEFA" and thumbs(tab) == "DEFA" and totals(tab)[0] == "194.7"
  expect places(tab)[..3] == before
  tap_at(tab, pine)
  expect totals(tab)[0] == "186.7" and scores(tab, "lot A") == [4, 2, 4, 1]

  tab.tap(css("[role=tab]", showing: "Wren’s Early"))
  expect letters_in_sight(tab).ends_with("A")
  tab.type("Supply weight", "4")
  expect letters(tab) == "AEF" and totals(tab) == ["201.6", "223.2", "217.0"]
}

test "on a desktop, a second figure lands on the same lot as the first" {
  tab = open_the_leaders_on(desktop)
  scroll_down(tab, 900.0)
  price = tab.bounding_box("Price of lot D")
  enter(tab, "Alpha acid of lot D", "6")
  expect letters_in_sight(tab) == "DEFA" and totals(tab)[0] == "196.4"
  click_at(tab, price)
  for key in ["ctrl+a", "2", "9", "enter"] { tab.press(key) }
  expect totals(tab)[0] == "197.2" and tab.value("Price of lot A") == "34.00"
  tab.click("Undo")
  expect letters(tab) == "AEF"
  tab.click("Undo")
  expect letters(tab) == "DEF"
}

test "one click removes a lot, though it ends an entry that brings a column back" {
  tab = open_the_leaders_on(desktop)
  tab.type("Alpha acid of lot D", "6")
  scroll_down(tab, -3000.0)
  click_at(tab, tab.bounding_box("Remove lot D"))
  expect letters(tab) == "ADE" and totals(tab) == ["196.6", "213.2", "207.0"]
  expect column_names(tab)[0] == "Wren’s Early"
}

test "each column that comes back stands last, until the switch puts them in order" {
  tab = open_the_leaders_on(desktop)
  before = places(tab)
  tab.click("Citrus of the original: 2")
  expect letters(tab) == "DEFC" and totals(tab) == ["180.7", "185.2", "193.0", "212.4"]
  expect standings(tab)[3] == "Best stand-in"
  between = places(tab)
  tab.click("Citrus of the original: 5")
  expect letters(tab) == "DEFCB" and totals(tab) == ["194.7", "213.2", "193.0", "170.4", "203.3"]
  expect between[..3] == before and places(tab)[..4] == between
  expect put_away_line(tab) == ["Put away: A Wren’s Early."]

  tab.click("Leaders only")
  expect letters(tab) == "ABCDEF"
  tab.click("Leaders only")
  expect letters(tab) == "BDE"
}

test "columns that come back together go by their letters, on a printout too" {
  tab = open_the_leaders_on(desktop)
  enter(tab, "Amount of the original in one batch", "11")
  expect letters(tab) == "DEFAB" and totals(tab) == ["201.2", "190.7", "180.6", "181.6", "170.4"]
  expect standings(tab)[3] == "Can’t cover one batch: its 12 kg is 0.375 kg short"
  expect put_away_line(tab) == ["Put away: C Old Friar."]

  tab.resize(718, 1047)
  tab.set_printing(true)
  expect letters(tab) == "DEFAB" and not tab.overflows_horizontally(css(".pages, html"))
}

test "the leaders leave room for the rest of a bench that fits the window" {
  tab = open_the_leaders_on(desktop)
  if each(false, true) { tab.resize(1920, 1080) }
  for control in ["Remove blend F", "Remove blend E"] { tab.click(control) }
  expect letters(tab) == "ABD"
  before = places(tab)
  tab.click("Citrus of lot D: 2")
  expect letters_in_sight(tab) == "ABDC" and totals(tab) == ["196.6", "189.3", "180.7", "184.4"]
  expect places(tab)[..3] == before and not tab.overflows_horizontally(css(".pages"))
}

test "a change of shares leaves its blend where it was" {
  tab = open_the_leaders_on(desktop)
  before = places(tab)
  tab.type("Shares of blend F", "90% and 10%")
  expect letters(tab) == "DEFA" and totals(tab)[2] == "194.3" and places(tab)[..3] == before
}

test "a column that another tab's score brings back stands last too" {
  tab = open_the_leaders_on(desktop)
  open_tab("/").click("Citrus of lot D: 3")
  expect letters(tab) == "DEFA"
}

test "a clear bench has the whole right-hand page, whatever the switch" {
  tab = open_the_leaders_on(desktop)
  tab.click("Clear the bench")
  with_the_switch = tab.bounding_boxes(css(".empty-bench"))
  tab.click("Leaders only")
  expect tab.bounding_boxes(css(".empty-bench")) == with_the_switch
}

test "a leader that falls short stays with its reason, beside three that can win" {
  tab = open_the_leaders_on(laptop)
  enter(tab, "Stock of lot D", "1.8")
  expect letters(tab) == "DEFA"
  expect standings(tab)[0] == "Can’t cover one batch: its 1.8 kg is 0.36 kg short"
}

test "on a phone, a second score lands on the same lot as the first" {
  tab = open_the_leaders_on(phone)
  scroll_down(tab, 600.0)
  pine = tab.bounding_box("Pine of lot D: 1")
  tab.tap("Citrus of lot D: 3")
  expect column_names(tab) == ["Morning Star"]
    and totals(tab) == ["194.7"]
    and thumbs(tab) == "DEFA"
  expect put_away_line(tab) == ["Put away: B North Beacon and C Old Friar."]
  tap_at(tab, pine)
  expect column_names(tab) == ["Morning Star"] and totals(tab) == ["186.7"]

  tab.type("Supply weight", "4")
  expect thumbs(tab) == "AEF" and column_names(tab) == ["Wren’s Early"]
  expect tab.texts(css(".thumb-index small")) == ["201.6", "223.2, the best", "217.0"]
  expect scores(tab, "lot A") == [4, 2, 4, 1]
}

test "a figure leaves its column and the focus in place, until Undo or Redo" {
  tab = open_the_leaders_on(desktop)
  tab.type("Alpha acid of lot D", "6")
  tab.click("Price of lot D")
  expect letters(tab) == "DEFA" and totals(tab)[0] == "196.4" and tab.is_focused("Price of lot D")
  tab.click("Undo")
  expect letters(tab) == "DEF"
  tab.click("Redo")
  expect letters(tab) == "AEF"
}

test "a change of shares leaves its blend in place, until the switch is turned on again" {
  tab = open_the_leaders_on(laptop)
  tab.type("Shares of blend F", "90% and 10%")
  expect letters(tab) == "DEFA" and totals(tab)[2] == "194.3"
  tab.set_printing(true)
  expect letters(tab) == "DEFA"
    and put_away_line(tab) == ["Put away: B North Beacon and C Old Friar."]
  tab.set_printing(false)
  for _ in 0..2 { tab.click("Leaders only") }
  expect letters(tab) == "ADE"
}

test "on a phone, the scores stay under her finger as a score brings columns back" {
  set_time_limit(120s)
  tab = open_on(phone, six_columns())
  for (height, scrolled) in [(800, 600.0), (1600, 0.0), (1600, 40.0)] {
    tab.resize(390, height)
    for (price, score) in [
      ("", "Citrus of lot D: 0"),
      ("", "Citrus of the original: 0"),
      ("300", "Citrus of lot D: 2"),
    ] {
      put_on_the_page(tab, six_columns())
      tab.reload()
      tab.tap("Leaders only")
      if price != "" { tab.type("Price of lot D", price) }
      for distance in [-3000.0, scrolled] { scroll_down(tab, distance) }
      pine = tab.bounding_box("Pine of lot D: 1")
      tap_at(tab, tab.bounding_box(score))
      expect tab.count(css("[role=tab]")) > 3 and letters(tab) == "D"
      expect tab.bounding_box("Pine of lot D: 1") == pine
    }
  }
}

test "on a phone, one tap removes a lot, though it ends an entry that brings a column back" {
  tab = open_the_leaders_on(phone)
  tab.type("Alpha acid of lot D", "6")
  scroll_down(tab, -3000.0)
  tap_at(tab, tab.bounding_box("Remove lot D"))
  expect thumbs(tab) == "ADE" and saved_bench(tab).lots.keys() == [1, 2, 3]
}

test "no control moves from under a press that ends an entry, as the line and the index change" {
  set_time_limit(120s)
  tab = open_tab("/")
  (width, height) = each((820, 1180), (390, 800))
  tab.resize(width, height)
  thumb = css("[role=tab]:nth-of-type(2)")
  for control in ["Leaders only", thumb, "Remove lot D", "Pine weight"] {
    for amount in ["11", "500"] {  // The first brings two columns back, and the second all three.
      put_on_the_page(tab, six_columns())
      tab.reload()
      tab.click("Leaders only")
      tab.type("Amount of the original in one batch", amount)
      scroll_down(tab, -3000.0)
      if control == "Pine weight" { point_at_notch(tab, control, 4) } else { tab.hover(control) }
      place = tab.bounding_box(control)
      tab.pointer_down()

      // A button shrinks by a fraction of a pixel as it's pressed.
      held = tab.bounding_box(control)
      expect thumbs(tab).size > 3
        and (held.x - place.x).abs() < 0.5
        and (held.y - place.y).abs() < 0.5
      tab.pointer_up()
    }
  }
}

test "a score that follows typing is kept, though the entry drops its column from the leaders" {
  set_time_limit(120s)
  tab = open_the_leaders_on(phone)
  tab.type("Price of lot D", "300")
  if each(true, false) { tab.tap("Pine of lot D: 1") } else { tab.click("Pine of lot D: 1") }
  expect letters(tab) == "D"
  tab.resize(1280, 800)
  tab.click("Leaders only")
  expect tab.value("Price of lot D") == "300.00" and scores(tab, "lot D") == [4, 1, 3, 2]
}

test "a scroll that begins on a slider doesn't put away a column that she's scoring" {
  tab = open_the_leaders_on(phone)
  tab.tap("Citrus of lot D: 3")
  swipe(tab, "Supply weight", (5.0, 14.0), (5.0, -100.0))
  expect tab.value("Supply weight") == "3" and letters(tab) == "D" and totals(tab) == ["194.7"]
  expect thumbs(tab) == "DEFA"
}

test "a scroll that begins on a slider doesn't turn a tablet from a column that came back" {
  tab = open_the_leaders_on(touch_screen(820, 1180))
  for control in ["Citrus of lot D: 3", css("[role=tab]:nth-of-type(4)")] { tab.tap(control) }

  expect letters_in_sight(tab) == "FA"
  swipe(tab, "Citrus weight", (5.0, 14.0), (5.0, -100.0))
  expect tab.value("Citrus weight") == "7" and letters_in_sight(tab) == "FA"
}

test "a scroll that begins on any slider leaves every column in its place" {
  set_time_limit(120s)
  tab = open_the_leaders_on(touch_screen(820, 1180))
  for control in ["Citrus of the original: 2", "Citrus of the original: 5"] { tab.tap(control) }

  for at, criterion in Criterion.all {
    // Each time, the book is turned a little further.
    scroll_across(tab, 70.0)
    (before, x) = (places(tab), if at % 2 == 0 { 5.0 } else { 145.0 })
    swipe(tab, "{criterion.label} weight", (x, 14.0), (x, -100.0))
    expect letters(tab) == "DEFCB" and places(tab) == before
  }
}

test "in any session, entries only add columns at the end, and other changes leave the leaders" {
  set_time_limit(120s)
  var rng = random.new(u64(each(0..4))), shown: List<Int> = [3, 4, 5], spared = 0
  (tab, other) = (open_the_leaders_on(laptop), open_tab("/"))
  for _ in 0..30 {
    if rng.chance(0.7) {
      make_an_entry(if rng.chance(0.8) { tab } else { other }, one_of(edit rng, shown), edit rng)
    } else {
      make_another_change(tab, other, edit rng)
      shown.clear()
    }

    leading = by_hand.staying(saved_bench(tab))
    shown.append(leading.filter(at => not shown.has(at)))
    expect letters(tab) == shown.map(at => letter(at)).join("") and thumbs(tab) == letters(tab)
    spared += shown.size - leading.size
  }

  expect spared > 0
}

test "in any window, no entry moves a column sideways, and each is as wide as with the switch off" {
  set_time_limit(120s)
  (width, blends) = each((740, 2), (1024, 2), (1111, 0), (1280, 1), (1920, 0), (1920, 2))
  var rng = random.new(u64(width + blends)), given = six_columns(), came_back = 0
  for id in given.blends.keys()[blends..] { given.remove_blend(id) }
  (tab, other) = (open_tab("/"), open_tab("/"))
  tab.resize(width, 900)
  put_on_the_page(tab, given)
  usual_width = places(tab)[0].1
  tab.click("Leaders only")
  for step in 0..12 {
    if step % 4 == 0 {
      put_on_the_page(tab, given)
      for _ in 0..2 { tab.click("Leaders only") }
    }

    // The book may be turned to either end, and she works on a column that's in sight.
    scroll_across(tab, if rng.chance(0.5) { 1000.0 } else { -1000.0 })
    (before, order, in_sight) = (places(tab), letters(tab), letters_in_sight(tab))
    position =
      one_of(edit rng, List.filled_by(6, at => at).filter(at => in_sight.contains(letter(at))))
    make_an_entry(if rng.chance(0.8) { tab } else { other }, position, edit rng)
    wait(1s)
    after = places(tab)
    expect letters(tab).starts_with(order) and after[..before.size] == before

    // With the switch off, the columns share out the fractions of a pixel.
    expect after.all(place => (place.1 - usual_width).abs() < 0.1)
    came_back += after.size - before.size
  }

  expect came_back > 0
}

// Changes a score, a figure or the shares of the original, or of one of the six columns.
fn make_an_entry(tab: BrowserTab, position: Size, edit rng: Rng) {
  (note, score) = (Note.all[rng.below(4)].label, rng.below(6))
  figure = "{one_of(edit rng, [1, 6, 14, 40])}"
  if rng.chance(0.1) {
    tab.click("{note} of the original: {score}")
  } else if rng.chance(0.2) {
    fields = [
      "Name of the original",
      "Alpha acid of the original",
      "Price of the original",
      "Amount of the original in one batch",
      "Batches wanted",
    ]
    enter(tab, fields[rng.below(5)], figure)
  } else if position >= 4 {
    share = 10 + 10 * rng.below(9)
    tab.type("Shares of blend {letter(position)}", "{share}% and {100 - share}%")
  } else if rng.chance(0.5) {
    tab.click("{note} of lot {letter(position)}: {score}")
  } else {
    field = ["Name", "Alpha acid", "Price", "Stock"][rng.below(4)]
    enter(tab, "{field} of lot {letter(position)}", figure)
  }
}

fn make_another_change(tab: BrowserTab, other: BrowserTab, edit rng: Rng) {
  control = ["Undo", "Redo", "Try it", "Leaders only"][rng.below(4)]
  if control == "Leaders only" {
    for _ in 0..2 { tab.click(control) }
  } else if tab.is_visible(role(:button, control)) and tab.is_enabled(role(:button, control)) {
    tab.click(role(:button, control))
  } else {
    slider = "{Criterion.all[rng.below(6)].label} weight"
    weight = tab.value(slider).to_int() else panic("a weight is a number")
    (if rng.chance(0.5) { tab } else { other }).type(slider, "{(weight + 1 + rng.below(10)) % 11}")
  }
}
