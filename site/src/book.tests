import test_tabs { css, open_tab }
import ./acting { enter, scroll_down, swipe }
import ./marks { Criterion }
import ./opening { laptop, open_on, open_the_leaders_on, phone }
import ./reading { letters, standings, totals }

with test_tabs

test "scrolling a phone from a slider leaves its weight alone" {
  tab = open_on(phone)
  swipe(tab, "Pine weight", (150.0, 14.0), (150.0, -100.0))
  expect tab.value("Pine weight") == "4"
}

test "a scroll changes nothing, whichever control it begins on" {
  set_time_limit(120s)
  tab = open_on(phone)
  before = totals(tab)
  sliders = Criterion.all.map(criterion => "{criterion.label} weight")
  for control in sliders + ["Remove lot A", "Pine of lot A: 0", "Stock of lot A", "Try it"] {
    swipe(tab, control, (10.0, 12.0), (14.0, -80.0))
    expect totals(tab) == before and tab.is_disabled("Undo")
  }
}

test "a finger sets a weight by a tap, or by a drag along its slider" {
  tab = open_on(phone)
  swipe(tab, "Pine weight", (65.0, 14.0), (5.0, 20.0))
  expect tab.value("Pine weight") == "0"
  tab.tap("Pine weight")
  expect tab.value("Pine weight") == "5"
  tab.tap("Undo")
  expect tab.value("Pine weight") == "0"
}

test "a figure that was just typed counts once a finger drags a slider" {
  tab = open_on(phone)
  tab.type("Stock of lot A", "1")
  tab.finger_down("Pine weight", 65.0, 14.0)
  tab.finger_move("Pine weight", 5.0, 14.0)
  tab.finger_up()
  expect tab.value("Pine weight") == "0"
  expect standings(tab) == ["Can’t cover one batch: its 1 kg is 1.7 kg short"]
}

test "a figure that was just typed is kept, though a finger's drag puts its column away" {
  tab = open_the_leaders_on(phone)
  tab.type("Price of lot D", "32")
  scroll_down(tab, -300.0)
  tab.finger_down("Supply weight", 110.0, 14.0)
  track = tab.bounding_box("Supply weight")
  expect letters(tab) == "C"
  tab.finger_move("Supply weight", 5.0, 14.0)
  tab.finger_up()
  expect letters(tab) == "D" and tab.bounding_box("Supply weight") == track
  expect tab.value("Price of lot D") == "32.00"
}

test "a figure that was just typed is kept, though a score or Try it changes the leaders" {
  tab = open_the_leaders_on(laptop)
  tab.type("Price of lot D", "32")
  tab.click("Citrus of lot D: 3")
  expect letters(tab) == "DEFA"
  tab.click("Undo")
  expect tab.value("Price of lot D") == "32.00"

  for (slider, notch) in [("Citrus weight", 5), ("Pine weight", 0)] { tab.type(slider, "{notch}") }
  tab.type("Price of lot B", "37")
  tab.click("Try it")
  expect letters(tab) == "DEF"
  tab.click("Leaders only")
  expect tab.value("Price of lot B") == "37.00"
}

test "a slider stays under a finger as the book turns from a blend to a lot" {
  tab = open_the_leaders_on(phone)
  tab.resize(390, 1400)
  tab.tap(css("[role=tab]:nth-of-type(3)"))
  track = tab.bounding_box("Supply weight")
  tab.finger_down("Supply weight", 50.0, 14.0)
  tab.finger_move("Supply weight", 5.0, 14.0)
  expect letters(tab) == "A" and tab.bounding_box("Supply weight") == track
}

test "a scroll that begins on a slider doesn't turn the book from a leader" {
  tab = open_the_leaders_on(phone)
  tab.click(css("[role=tab]:nth-of-type(3)"))
  swipe(tab, "Supply weight", (5.0, 14.0), (5.0, -100.0))
  expect tab.value("Supply weight") == "3" and letters(tab) == "F"
}

test "the focus stays in its row when its column is put away" {
  tab = open_the_leaders_on(phone)
  enter(tab, "Price of lot D", "300")
  expect tab.is_focused("Price of lot D")
  open_tab("/").type("Supply weight", "4")
  tab.press("tab")
  expect tab.is_focused("Price of the original")
}
