// A figure that she types is either kept, or she's told in sight that it wasn't.
import test_tabs { BrowserTab, css, open_tab, role, wait }
import ./acting { drag_slider, enter, point_at_notch }
import ./opening {
  desktop, laptop, open_on, open_the_leaders_on, phone, put_on_the_page, six_columns,
}
import ./reading { column_names, headline, letters, saved_bench, totals }

with test_tabs

const stock_advice = "Write an amount from 0 to 100000, with up to 3 digits after a point."

test "a refused figure is reported, though a slider puts its column away" {
  tab = open_the_leaders_on(desktop)
  tab.type("Stock of lot D", "25 Kg")
  drag_slider(tab, "Supply weight", [10])
  expect letters(tab) == "CEF" and totals(tab) == ["254.4", "283.2", "277.0"]
  expect warning_in_sight(tab) == "“25 Kg” wasn’t kept as Morning Star’s stock. {stock_advice}"

  tab.click("Leaders only")
  enter(tab, "Stock of lot D", "25")
  expect tab.count(role(:alert)) == 0 and not tab.has_text(css("main"), "wasn’t kept")
  expect headline(tab) == "Morning Star is the best stand-in." and totals(tab)[3] == "301.2"
}

test "a refused figure is reported, though the thumb index turns a phone away from it" {
  tab = open_on(phone, six_columns())
  tab.tap(css("[role=tab]:nth-of-type(4)"))
  tab.type("Stock of lot D", "1,500")
  tab.tap(css("[role=tab]:nth-of-type(5)"))
  expect letters(tab) == "E"
  expect warning_in_sight(tab) == "“1,500” wasn’t kept as Morning Star’s stock. {stock_advice}"
  tab.tap(css("[role=tab]:nth-of-type(4)"))
  expect tab.value("Stock of lot D") == "5"
}

test "a refused figure is reported, though the switch puts its column away" {
  tab = open_on(desktop, six_columns())
  tab.type("Stock of lot A", "1,500")
  tab.click("Leaders only")
  expect letters(tab) == "DEF"
  expect warning_in_sight(tab) == "“1,500” wasn’t kept as Wren’s Early’s stock. {stock_advice}"
}

type Ending =
  | enter_key
  | tab_key
  | score
  | slider
  | try_it
  | switch
  | thumb_index
  | undo
  | lot_form
  | blend_form
  | unit
  | another_window

test "whatever ends an entry that's refused, the warning is in sight afterwards" {
  set_time_limit(120s)
  tab = open_tab("/")
  (width, height) = each((1024, 768), (360, 740))
  tab.resize(width, height)
  for ending in Ending.all {
    put_on_the_page(tab, six_columns())
    tab.reload()
    tab.type("Citrus weight", "6")
    tab.type("Stock of lot A", "1,500")
    end_the_entry(tab, ending)
    expect warning_in_sight(tab) == "“1,500” wasn’t kept as Wren’s Early’s stock. {stock_advice}"
  }
}

test "the warning stays in sight from the top of the page to its foot" {
  tab = open_tab("/")
  enter(tab, "Stock of lot A", "1,500")
  for (width, height) in [(1280, 900), (360, 640), (844, 390)] {
    tab.resize(width, height)
    for distance in [-5000.0, 900.0, 5000.0] {
      tab.scroll_by(role(:alert), 0.0, distance)
      wait(1s)
      expect warning_in_sight(tab).starts_with("“1,500” wasn’t kept")
    }
  }
}

test "every field's warning names its hop and its figure, and outlasts the next one" {
  set_time_limit(120s)
  tab = open_on(desktop)
  var said = List<Text>()
  for (field, figure) in [
    ("Name of the original", "Larkhill Gold’s name"),
    ("Alpha acid of the original", "Larkhill Gold’s alpha acid"),
    ("Price of the original", "Larkhill Gold’s price"),
    ("Amount of the original in one batch", "Larkhill Gold’s amount for one batch"),
    ("Batches wanted", "Larkhill Gold’s batches wanted"),
    ("Name of lot A", "Wren’s Early’s name"),
    ("Alpha acid of lot B", "North Beacon’s alpha acid"),
    ("Price of lot C", "Old Friar’s price"),
    ("Stock of lot C", "Old Friar’s stock"),
    ("Stock of lot D", "Morning Star’s stock"),
  ] {
    enter(tab, field, " ")
    said.insert(0, "A blank wasn’t kept as {figure}")
    expect tab.texts(role(:alert)).map(text => Text(text.cut('.').0)) == said
    expect tab.bounding_boxes(role(:alert))[0].y >= 450.0
  }
}

test "an entry that another tab cuts short is reported too" {
  tab = open_the_leaders_on(laptop)
  tab.type("Stock of lot D", "2")
  var theirs = six_columns()
  theirs.set_weight(:supply, 10)
  put_on_the_page(tab, theirs)
  expect letters(tab) == "CEF" and saved_bench(tab) == theirs
  expect warning_in_sight(tab)
    == "“2” wasn’t kept as Morning Star’s stock. Its column was put away before you had finished."
}

test "a warning goes when it's dismissed, or with its lot, and no toast covers it till then" {
  tab = open_tab("/")
  tab.resize(390, 800)
  enter(tab, "Price of the original", "dear")
  enter(tab, "Stock of lot A", "1,500")
  tab.click("Dismiss the warning about Larkhill Gold’s price")
  expect tab.texts(css(".advice")) == ["“1,500” wasn’t kept. {stock_advice}"]
  tab.click(css("[role=tab]:nth-of-type(2)"))
  tab.click("Remove lot B")
  wait(1s)
  expect tab.has_text(css(".toasts"), "Removed North Beacon")
  expect not tab.bounding_box(css(".toasts")).overlaps(tab.bounding_box(css(".warnings")))

  tab.type("Price of lot A", "cheap")
  for control in ["Clear the bench", "Bring back the example"] {
    tab.click(control)
    expect tab.count(css(".warnings, .advice")) == 0
  }
}

test "a warning that comes as she takes hold of a slider doesn't move it" {
  set_time_limit(120s)
  tab = open_tab("/")
  for (width, height) in [(1280, 900), (1920, 3000), (390, 800)] {
    tab.resize(width, height)
    for field in ["Price of the original", "Stock of lot D"] {
      put_on_the_page(tab, six_columns())
      tab.reload()
      tab.click("Leaders only")
      if field == "Price of the original" { tab.click("Leaders only") }
      tab.type(field, "x".repeat(60))
      point_at_notch(tab, "Supply weight", 10)
      track = tab.bounding_box("Supply weight")
      tab.pointer_down()
      expect tab.count(role(:alert)) == 1 and tab.bounding_box("Supply weight") == track
      tab.pointer_up()
      expect tab.value("Supply weight") == "10" and tab.bounding_box("Supply weight") == track
    }
  }
}

test "an entry that makes no sense is refused with the reason, and changes nothing" {
  tab = open_tab("/")
  for (field, text, reason) in [
    ("Alpha acid of lot A", "0", "“0” wasn’t kept. Write a percentage from 0.1 to 100"),
    ("Stock of lot A", "-3", "“-3” wasn’t kept. Write an amount from 0 to 100000"),
    ("Price of the original", "0", "Write a price from 0.01"),
    ("Batches wanted", "0", "Write a whole number from 1 to 999"),
    ("Price of lot A", "cheap", "“cheap” wasn’t kept. Write a price"),
    ("Price of lot B", "", "Write a price from 0 to"),
    ("Name of lot A", " ", "Give the hop a name"),
  ] {
    tab.reload()
    before = tab.value(field)
    tab.type(field, text)
    tab.press("tab")
    expect tab.has_text(css("body"), reason)
    expect tab.value(field) == before
    expect totals(tab) == ["196.6", "189.3", "184.4", "201.2"]
  }
}

test "a figure that's in range, but too exact, is refused with that reason" {
  tab = open_tab("/")
  enter(tab, "Price of lot A", "33.069")
  expect tab.has_text(css(".advice"), "up to 2 digits after a point")
}

test "the advice goes once the entry is put right" {
  tab = open_tab("/")
  enter(tab, "Stock of lot A", "lots")
  expect tab.count(css(".advice")) == 1
  enter(tab, "Stock of lot A", "30 kg")
  expect tab.count(css(".advice")) == 0 and tab.value("Stock of lot A") == "30"
}

test "the advice goes on returning to the field, for someone who keeps the old figure" {
  tab = open_tab("/")
  enter(tab, "Stock of lot A", "lots")
  tab.press("tab")
  expect tab.count(css(".advice")) == 1
  tab.focus("Stock of lot A")
  expect tab.count(css(".advice")) == 0 and tab.value("Stock of lot A") == "12"
}

test "a warning follows its lot's name and letter, and doesn't come back with the lot" {
  tab = open_on(desktop)
  enter(tab, "Stock of lot B", "lots")
  enter(tab, "Name of lot B", "Old Friar")
  expect warning_in_sight(tab) == "“lots” wasn’t kept as Old Friar (lot B)’s stock. {stock_advice}"
  tab.click("Remove lot A")
  expect warning_in_sight(tab) == "“lots” wasn’t kept as Old Friar (lot A)’s stock. {stock_advice}"

  tab.click("Remove lot A")
  expect tab.count(css(".warnings, .advice")) == 0
  tab.click("Undo")
  expect column_names(tab) == ["Old Friar", "Old Friar", "Morning Star"]
  expect tab.count(css(".warnings, .advice")) == 0
}

fn end_the_entry(tab: BrowserTab, ending: Ending) {
  match ending {
    :enter_key => tab.press("enter")
    :tab_key => tab.press("tab")
    :score => tab.click("Pine of the original: 1")
    :slider => tab.click("Supply weight")
    :try_it => tab.click("Try it")
    :switch => tab.click("Leaders only")
    :thumb_index => tab.click(css("[role=tab]:nth-of-type(6)"))
    :undo => tab.click("Undo")
    :lot_form => tab.click("Add a lot")
    :blend_form => tab.click("Add a blend")
    :unit => {
      tab.click(css("[aria-label='Stock of lot A'] + span"))
      if tab.value("Stock of lot A") == "1,500" { tab.press("enter") }
    }
    // The field keeps the focus, but hears of her going and of her coming back.
    :another_window => for event in ["blur", "focus"] { tab.fire_event("Stock of lot A", event) }
  }

  wait(1s)
}

// What the only warning says. It has to be inside the window, uncovered, and clear of the slip.
fn warning_in_sight(tab: BrowserTab) -> Text {
  box = tab.bounding_box(role(:alert))
  expect box.y >= 0.0 and not box.overlaps(tab.bounding_box(css(".slip")))
  for (x, y) in [(2.0, 2.0), (box.width - 2.0, box.height - 2.0)] {
    tab.point_at(role(:alert), x, y)
  }

  // Pointing at it would have scrolled it into the window.
  expect tab.bounding_box(role(:alert)) == box
  tab.texts(role(:alert)).join("")
}
