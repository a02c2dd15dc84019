import test_tabs { css, open_tab, wait }
import ./acting { point_at_notch, scroll_down, tap_at }
import ./bench { Bench }
import ./opening { laptop, open_on, open_the_leaders_on, phone, put_on_the_page, six_columns }
import ./reading { headline, letters, saved_bench, thumbs, totals }
import ./weights { Weights }

with test_tabs

test "the leaders follow a drag, its track stays put, and one Undo brings them back" {
  set_time_limit(120s)
  tab = open_the_leaders_on(laptop)
  tab.resize(1280, 1000)
  track = tab.bounding_box("Supply weight")
  point_at_notch(tab, "Supply weight", 3)
  tab.pointer_down()
  point_at_notch(tab, "Supply weight", 7)
  expect letters(tab) == "CEF" and totals(tab) == ["224.4", "253.2", "247.0"]
  expect tab.bounding_box("Supply weight") == track
  point_at_notch(tab, "Supply weight", 0)
  expect letters(tab) == "ADE" and totals(tab) == ["181.6", "201.2", "183.2"]
  expect headline(tab) == "Morning Star is the best stand-in."
  tab.pointer_up()
  expect tab.bounding_box("Supply weight") == track

  tab.click("Undo")
  expect letters(tab) == "DEF" and tab.is_checked("Leaders only")
}

test "in any window, a slider stays put as the line, the blends and rows of the index come and go" {
  set_time_limit(120s)
  tab = open_the_leaders_on(laptop)
  for (width, height) in [(1280, 1000), (800, 700), (390, 800), (1920, 3000)] {
    tab.resize(width, height)
    for start in [0, 1] {
      put_on_the_page(tab, only_pine(start))
      scroll_down(tab, -3000.0)
      tab.press_in("Citrus weight", "tab")
      wait(1s)
      track = tab.bounding_box("Pine weight")
      point_at_notch(tab, "Pine weight", start)
      tab.pointer_down()
      for notch in [1 - start, start, 1] {
        point_at_notch(tab, "Pine weight", notch)
        expect tab.count(css(".put-away")) == notch and tab.bounding_box("Pine weight") == track
      }

      tab.pointer_up()
      expect tab.bounding_box("Pine weight") == track
      for notch, key in ["left", "right"] {
        tab.press(key)
        expect tab.count(css(".put-away")) == notch and tab.bounding_box("Pine weight") == track
      }

      tab.focus("Leaders only")
    }
  }
}

test "on a phone, the scores stay under her finger as a score brings columns back" {
  set_time_limit(120s)
  tab = open_on(phone, six_columns())
  for (height, scrolled) in [(800, 600.0), (1600, 0.0), (1600, 40.0)] {
    tab.resize(390, height)
    for (price, score) in [
      ("", "Citrus of lot D: 0"),
      ("", "Citrus of the original: 0"),
      ("300", "Citrus of lot D: 2"),
    ] {
      put_on_the_page(tab, six_columns())
      tab.reload()
      tab.tap("Leaders only")
      if price != "" { tab.type("Price of lot D", price) }
      for distance in [-3000.0, scrolled] { scroll_down(tab, distance) }
      pine = tab.bounding_box("Pine of lot D: 1")
      tap_at(tab, tab.bounding_box(score))
      expect tab.count(css("[role=tab]")) > 3 and letters(tab) == "D"
      expect tab.bounding_box("Pine of lot D: 1") == pine
    }
  }
}

test "on a phone, one tap removes a lot, though it ends an entry that brings a column back" {
  tab = open_the_leaders_on(phone)
  tab.type("Alpha acid of lot D", "6")
  scroll_down(tab, -3000.0)
  tap_at(tab, tab.bounding_box("Remove lot D"))
  expect thumbs(tab) == "ADE" and saved_bench(tab).lots.keys() == [1, 2, 3]
}

test "no control moves from under a press that ends an entry, as the line and the index change" {
  set_time_limit(120s)
  tab = open_tab("/")
  (width, height) = each((820, 1180), (390, 800))
  tab.resize(width, height)
  thumb = css("[role=tab]:nth-of-type(2)")
  for control in ["Leaders only", thumb, "Remove lot D", "Pine weight"] {
    for amount in ["11", "500"] {  // The first brings two columns back, and the second all three.
      put_on_the_page(tab, six_columns())
      tab.reload()
      tab.click("Leaders only")
      tab.type("Amount of the original in one batch", amount)
      scroll_down(tab, -3000.0)
      if control == "Pine weight" { point_at_notch(tab, control, 4) } else { tab.hover(control) }
      place = tab.bounding_box(control)
      tab.pointer_down()

      // A button shrinks by a fraction of a pixel as it's pressed.
      held = tab.bounding_box(control)
      expect thumbs(tab).size > 3
        and (held.x - place.x).abs() < 0.5
        and (held.y - place.y).abs() < 0.5
      tab.pointer_up()
    }
  }
}

test "turning the switch off leaves no gap above the book" {
  tab = open_tab("/")
  tab.resize(1280, 1000)
  put_on_the_page(tab, only_pine(0))
  top = tab.bounding_box(css(".book")).y
  tab.click("Leaders only")
  tab.press_in("Pine weight", "right")
  expect letters(tab) == "ACD" and tab.bounding_box(css(".book")).y > top
  tab.click("Leaders only")
  expect tab.bounding_box(css(".book")).y == top
}

// All six columns show at 0. Above that, B and its two blends go, and their long names with them.
fn only_pine(weight: Int) -> Bench {
  var given = six_columns()
  given.weights = Weights { citrus: 0, pine: weight, fruit: 0, earth: 0, cost: 0, supply: 0 }
  if edit given.lots.get(2) is some(lot) { lot.name = "North Beacon, from last year’s harvest" }
  given
}
