// A finger's tap or drag moves a slider, but a scroll that begins on a control changes nothing.
import test_tabs { css }
import ./acting { swipe }
import ./marks { Criterion }
import ./opening { open_on, open_the_leaders_on, phone }
import ./reading { letters, totals }

with test_tabs

test "a finger sets a weight by a tap, or by a drag along its slider" {
  tab = open_on(phone)
  swipe(tab, "Pine weight", (65.0, 14.0), (5.0, 20.0))
  expect tab.value("Pine weight") == "0"
  tab.tap("Pine weight")
  expect tab.value("Pine weight") == "5"
  tab.tap("Undo")
  expect tab.value("Pine weight") == "0"
}

test "a slider stays under a finger as the book turns from a blend to a lot" {
  tab = open_the_leaders_on(phone)
  tab.resize(390, 1400)
  tab.tap(css("[role=tab]:nth-of-type(3)"))
  track = tab.bounding_box("Supply weight")
  tab.finger_down("Supply weight", 50.0, 14.0)
  tab.finger_move("Supply weight", 5.0, 14.0)
  expect letters(tab) == "A" and tab.bounding_box("Supply weight") == track
}

test "scrolling a phone from a slider leaves its weight alone" {
  tab = open_on(phone)
  swipe(tab, "Pine weight", (150.0, 14.0), (150.0, -100.0))
  expect tab.value("Pine weight") == "4"
}

test "a scroll changes nothing, whichever control it begins on" {
  set_time_limit(120s)
  tab = open_on(phone)
  before = totals(tab)
  sliders = Criterion.all.map(criterion => "{criterion.label} weight")
  for control in sliders + ["Remove lot A", "Pine of lot A: 0", "Stock of lot A", "Try it"] {
    swipe(tab, control, (10.0, 12.0), (14.0, -80.0))
    expect totals(tab) == before and tab.is_disabled("Undo")
  }
}

test "a scroll that begins on a slider doesn't turn the book from a leader" {
  tab = open_the_leaders_on(phone)
  tab.click(css("[role=tab]:nth-of-type(3)"))
  swipe(tab, "Supply weight", (5.0, 14.0), (5.0, -100.0))
  expect tab.value("Supply weight") == "3" and letters(tab) == "F"
}
