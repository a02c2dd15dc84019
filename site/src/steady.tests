// A slider stays under her hand as the leaders come and go.
import test_tabs { css, open_tab, wait }
import ./acting { point_at_notch, scroll_down }
import ./bench { Bench }
import ./opening { laptop, open_the_leaders_on, put_on_the_page, six_columns }
import ./reading { headline, letters, totals }
import ./weights { Weights }

with test_tabs

test "the leaders follow a drag, its track stays put, and one Undo brings them back" {
  set_time_limit(120s)
  tab = open_the_leaders_on(laptop)
  tab.resize(1280, 1000)
  track = tab.bounding_box("Supply weight")
  point_at_notch(tab, "Supply weight", 3)
  tab.pointer_down()
  point_at_notch(tab, "Supply weight", 7)
  expect letters(tab) == "CEF" and totals(tab) == ["224.4", "253.2", "247.0"]
  expect tab.bounding_box("Supply weight") == track
  point_at_notch(tab, "Supply weight", 0)
  expect letters(tab) == "ADE" and totals(tab) == ["181.6", "201.2", "183.2"]
  expect headline(tab) == "Morning Star is the best stand-in."
  tab.pointer_up()
  expect tab.bounding_box("Supply weight") == track

  tab.click("Undo")
  expect letters(tab) == "DEF" and tab.is_checked("Leaders only")
}

test "in any window, a slider stays put as the line, the blends and rows of the index come and go" {
  set_time_limit(120s)
  tab = open_the_leaders_on(laptop)
  for (width, height) in [(1280, 1000), (800, 700), (390, 800), (1920, 3000)] {
    tab.resize(width, height)
    for start in [0, 1] {
      put_on_the_page(tab, only_pine(start))
      scroll_down(tab, -3000.0)
      tab.press_in("Citrus weight", "tab")
      wait(1s)
      track = tab.bounding_box("Pine weight")
      point_at_notch(tab, "Pine weight", start)
      tab.pointer_down()
      for notch in [1 - start, start, 1] {
        point_at_notch(tab, "Pine weight", notch)
        expect tab.count(css(".put-away")) == notch and tab.bounding_box("Pine weight") == track
      }

      tab.pointer_up()
      expect tab.bounding_box("Pine weight") == track
      for notch, key in ["left", "right"] {
        tab.press(key)
        expect tab.count(css(".put-away")) == notch and tab.bounding_box("Pine weight") == track
      }

      tab.focus("Leaders only")
    }
  }
}

test "turning the switch off leaves no gap above the book" {
  tab = open_tab("/")
  tab.resize(1280, 1000)
  put_on_the_page(tab, only_pine(0))
  top = tab.bounding_box(css(".book")).y
  tab.click("Leaders only")
  tab.press_in("Pine weight", "right")
  expect letters(tab) == "ACD" and tab.bounding_box(css(".book")).y > top
  tab.click("Leaders only")
  expect tab.bounding_box(css(".book")).y == top
}

// All six columns show at 0. Above that, B and its two blends go, and their long names with them.
fn only_pine(weight: Int) -> Bench {
  var given = six_columns()
  given.weights = Weights { citrus: 0, pine: weight, fruit: 0, earth: 0, cost: 0, supply: 0 }
  if edit given.lots.get(2) is some(lot) { lot.name = "North Beacon, from last year’s harvest" }
  given
}
