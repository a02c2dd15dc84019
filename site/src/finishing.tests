// What finishes an entry, and that neither the entry nor the press that finishes it is lost.
import json
import test_tabs { BrowserTab, css, open_tab, role, wait }
import ./acting { drag_slider, enter, scroll_down }
import ./example { example_bench }
import ./opening { desktop, laptop, open_on, open_the_leaders_on, phone, put_on_the_page }
import ./reading { headline, letters, scores, standings, totals }

with test_tabs

test "an entry counts only once it's left, and isn't lost by a click elsewhere" {
  tab = open_tab("/")
  tab.type("Stock of lot D", "20")
  expect headline(tab) == "Wren’s Early is the best stand-in."
  tab.click("Pine of lot B: 1")
  expect headline(tab) == "Morning Star is the best stand-in."
}

test "the browser asks before a reload drops a figure that's being typed" {
  tab = open_tab("/")
  tab.type("Stock of lot D", "20")
  tab.reload()
  expect tab.browser_messages() == ["Leave site?"]
}

test "a field that's left as it was still follows Undo, and doesn't hold up a reload" {
  tab = open_tab("/")
  enter(tab, "Stock of lot D", "20")
  for key in ["5", "backspace"] { tab.press(key) }

  tab.click("Undo")
  expect tab.value("Stock of lot D") == "1.8"
  tab.reload()
  expect tab.browser_messages().is_empty()
}

test "a click or a tap that follows typing does what it showed, and the entry is kept too" {
  set_time_limit(120s)
  tab = open_tab("/")
  tab.resize(1280, 2000)
  for is_tap in [false, true] {
    for control in [
      "Pine of lot B: 1", "Pine of lot B: 4", "Try it", "Remove lot C", "Cost weight",
    ] {
      var expected = example_bench()
      put_on_the_page(tab, expected)
      wait(10s)
      name = "Hallertauer Mittelfrüh, from last year’s harvest"  // It wraps, and moves every row.
      tab.type("Name of the original", name)
      if is_tap { touch(tab, control) } else { tab.click(control) }

      expected.original.name = name
      match control {
        "Pine of lot B: 1" => if edit expected.lots.get(2) is some(lot) { lot.aroma.pine = 1 }
        "Try it" => expected.weights.pine = 2
        "Remove lot C" => expected.remove_lot(3)
        "Cost weight" => expected.weights.cost = 5
        else => {}  // That score is picked already.
      }

      expect tab.stored(:local, "stand-in-hop") == json.encode(expected)
    }
  }
}

test "a score is taken even if the entry that its click finishes moves the page" {
  tab = open_tab("/")
  tab.resize(1280, 2000)
  tab.type("Name of lot A", "Hallertauer Mittelfrüh 2026")
  before = tab.bounding_box("Pine of lot B: 1")
  tab.hover("Pine of lot B: 1")
  tab.pointer_down()
  tab.pointer_up()
  expect not tab.bounding_box("Pine of lot B: 1").overlaps(before)
  expect scores(tab, "lot B") == [5, 1, 2, 2]
}

test "Try it makes the change that was on the slip, even if its click finishes an entry" {
  tab = open_tab("/")
  tab.type("Stock of lot D", "2.5")
  expect tab.has_text(css(".sentence"), "lower the pine weight from 4 to 2")
  tab.click("Try it")
  expect tab.texts(css(".multiplier")) == ["× 7", "× 2", "× 4", "× 3", "× 4", "× 3"]
}

test "a figure that was just typed counts once a finger drags a slider" {
  tab = open_on(phone)
  tab.type("Stock of lot A", "1")
  tab.finger_down("Pine weight", 65.0, 14.0)
  tab.finger_move("Pine weight", 5.0, 14.0)
  tab.finger_up()
  expect tab.value("Pine weight") == "0"
  expect standings(tab) == ["Can’t cover one batch: its 1 kg is 1.7 kg short"]
}

test "a figure that was just typed is kept, though a finger's drag puts its column away" {
  tab = open_the_leaders_on(phone)
  tab.type("Price of lot D", "32")
  scroll_down(tab, -300.0)
  tab.finger_down("Supply weight", 110.0, 14.0)
  track = tab.bounding_box("Supply weight")
  expect letters(tab) == "C"
  tab.finger_move("Supply weight", 5.0, 14.0)
  tab.finger_up()
  expect letters(tab) == "D" and tab.bounding_box("Supply weight") == track
  expect tab.value("Price of lot D") == "32.00"
}

test "a figure that was just typed is kept, though a score or Try it changes the leaders" {
  tab = open_the_leaders_on(laptop)
  tab.type("Price of lot D", "32")
  tab.click("Citrus of lot D: 3")
  expect letters(tab) == "DEFA"
  tab.click("Undo")
  expect tab.value("Price of lot D") == "32.00"

  for (slider, notch) in [("Citrus weight", 5), ("Pine weight", 0)] { tab.type(slider, "{notch}") }
  tab.type("Price of lot B", "37")
  tab.click("Try it")
  expect letters(tab) == "DEF"
  tab.click("Leaders only")
  expect tab.value("Price of lot B") == "37.00"
}

test "the focus stays in its row when its column is put away" {
  tab = open_the_leaders_on(phone)
  enter(tab, "Price of lot D", "300")
  expect tab.is_focused("Price of lot D")
  open_tab("/").type("Supply weight", "4")
  tab.press("tab")
  expect tab.is_focused("Price of the original")
}

test "an entry and the drag that finishes it are two steps to undo, in that order" {
  tab = open_on(desktop)
  if each(false, true) { tab.click("Leaders only") }
  tab.type("Price of lot B", "30")
  drag_slider(tab, "Cost weight", [4, 8])
  expect totals(tab) == ["212.2", "219.7", "198.8", "222.4"]
  expect headline(tab) == "North Beacon is the best stand-in."

  tab.click("Undo")
  expect tab.value("Cost weight") == "4" and tab.value("Price of lot B") == "30.00"
  expect totals(tab)[1] == "192.1"
  tab.click("Undo")
  expect tab.value("Price of lot B") == "36.00" and tab.is_disabled(role(:button, "Undo"))
}

// `tab.tap` expects a click, which Chromium never sends to a slider that a finger has moved.
fn touch(tab: BrowserTab, control: Str) {
  box = tab.bounding_box(control)
  tab.finger_down(control, box.width / 2.0, box.height / 2.0)
  tab.finger_up()
}
