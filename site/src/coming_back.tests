// Where a column stands when an entry brings it back under "Leaders only".
import test_tabs { BrowserTab, css, wait }
import ./reading {
  click_at, enter, letters, letters_in_sight, lot_names, open_on_the_leaders, open_with_touch,
  places, scores, tap_at, thumbs, totals,
}

with test_tabs

test "on a tablet, a second score lands on the same lot as the first" {
  set_time_limit(120s)
  (width, height) = each((1024, 768), (820, 1180))
  tab = open_with_touch(width, height)
  tab.tap("Leaders only")
  scroll_down(tab, 600.0)
  (before, pine) = (places(tab), tab.bounding_box("Pine of lot D: 1"))
  tab.tap("Citrus of lot D: 3")
  expect letters(tab) == "DEFA" and thumbs(tab) == "DEFA" and totals(tab)[0] == "194.7"
  expect places(tab)[..3] == before
  tap_at(tab, pine)
  expect totals(tab)[0] == "186.7" and scores(tab, "lot A") == [4, 2, 4, 1]

  tab.tap(css("[role=tab]", showing: "Wren’s Early"))
  expect letters_in_sight(tab).ends_with("A")
  tab.type("Supply weight", "4")
  expect letters(tab) == "AEF" and totals(tab) == ["201.6", "223.2", "217.0"]
}

test "on a desktop, a second figure lands on the same lot as the first" {
  tab = open_on_a_desktop()
  scroll_down(tab, 900.0)
  price = tab.bounding_box("Price of lot D")
  enter(tab, "Alpha acid of lot D", "6")
  expect letters_in_sight(tab) == "DEFA" and totals(tab)[0] == "196.4"
  click_at(tab, price)
  for key in ["ctrl+a", "2", "9", "enter"] { tab.press(key) }
  expect totals(tab)[0] == "197.2" and tab.value("Price of lot A") == "34.00"
  tab.click("Undo")
  expect letters(tab) == "AEF"
  tab.click("Undo")
  expect letters(tab) == "DEF"
}

test "one click removes a lot, though it ends an entry that brings a column back" {
  tab = open_on_a_desktop()
  tab.type("Alpha acid of lot D", "6")
  scroll_down(tab, -3000.0)
  click_at(tab, tab.bounding_box("Remove lot D"))
  expect letters(tab) == "ADE" and totals(tab) == ["196.6", "213.2", "207.0"]
  expect lot_names(tab)[0] == "Wren’s Early"
}

test "a clear bench has the whole right-hand page, whatever the switch" {
  tab = open_on_a_desktop()
  tab.click("Clear the bench")
  with_the_switch = tab.bounding_boxes(css(".empty-bench"))
  tab.click("Leaders only")
  expect tab.bounding_boxes(css(".empty-bench")) == with_the_switch
}

fn open_on_a_desktop() -> BrowserTab {
  tab = open_on_the_leaders()
  tab.resize(1280, 900)
  tab
}

fn scroll_down(tab: BrowserTab, distance: F64) {
  tab.scroll_by(css(".slip"), 0.0, distance)
  wait(1s)
}
