// A control on the left-hand page scrolls nothing if it's in full sight, and the keys bring any
// control into sight.
import test_tabs { BrowserTab, css, open_tab, wait }
import ./reading { letters_in_sight, open_with_touch, put_on_the_page, six_columns, tap_at, totals }

with test_tabs

test "a finger that drags a weight leaves the book where it was turned" {
  tab = open_with_touch(1024, 768)
  tab.tap(css("[role=tab]:nth-of-type(6)"))
  bring_above_the_slip(tab, "Cost weight", 100.0)
  (before, notch) = (scrolling(tab), tab.bounding_box("Cost weight").width / 11.0)
  tab.finger_down("Cost weight", 4.5 * notch, 14.0)
  tab.finger_move("Cost weight", 8.5 * notch, 14.0)
  tab.finger_up()
  wait(1s)
  expect scrolling(tab) == before and letters_in_sight(tab) == "DEF"
  expect totals(tab)[3..] == ["229.9", "234.4", "229.0"]
}

test "typing over the original's price leaves the book where it was turned" {
  tab = open_tab("/")
  tab.resize(1024, 768)
  put_on_the_page(tab, six_columns())
  tab.click(css("[role=tab]:nth-of-type(6)"))
  bring_above_the_slip(tab, "Price of the original", 100.0)
  before = scrolling(tab)
  tab.click("Price of the original")
  for key in ["ctrl+a", "3", "5", "enter"] { tab.press(key) }
  expect scrolling(tab) == before and totals(tab)[3..] == ["211.5", "216.0", "209.4"]
}

test "on a phone, a tap on a slider just above the slip doesn't scroll the page" {
  tab = open_with_touch(390, 800)
  bring_above_the_slip(tab, "Cost weight", 5.0)
  before = scrolling(tab)
  tap_at(tab, tab.bounding_box("Cost weight"))
  wait(1s)
  expect scrolling(tab) == before and tab.value("Cost weight") == "5"
}

// How far the book has scrolled sideways, and the page down.
fn scrolling(tab: BrowserTab) -> (F64, F64) {
  (tab.bounding_box(css("table")).x, tab.bounding_box(css("main")).y)
}

fn bring_above_the_slip(tab: BrowserTab, control: Str, room: F64) {
  (box, slip) = (tab.bounding_box(control), tab.bounding_box(css(".slip")))
  tab.scroll_by(css(".slip"), 0.0, (box.y + box.height + room - slip.y).round())
  wait(1s)
}
