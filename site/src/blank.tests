// A figure that she types is either kept, or she's told in sight that it wasn't.
import test_tabs { BrowserTab, css, open_tab, role }
import ./reading {
  enter, headline, letters, open_on_the_leaders, open_with_touch, point_at_notch, put_on_the_page,
  six_columns, totals,
}

with test_tabs

const stock_advice = "Write an amount from 0 to 100000, with up to 3 digits after a point."

test "a refused figure is reported, though a slider puts its column away" {
  tab = open_on_the_leaders()
  tab.resize(1280, 900)
  tab.type("Stock of lot D", "25 Kg")
  point_at_notch(tab, "Supply weight", 10)
  tab.pointer_down()
  tab.pointer_up()
  expect letters(tab) == "CEF" and totals(tab) == ["254.4", "283.2", "277.0"]
  expect warning_in_sight(tab) == "“25 Kg” wasn’t kept as Morning Star’s stock. {stock_advice}"

  tab.click("Leaders only")
  enter(tab, "Stock of lot D", "25")
  expect tab.count(role(:alert)) == 0 and not tab.has_text(css("main"), "wasn’t kept")
  expect headline(tab) == "Morning Star is the best stand-in." and totals(tab)[3] == "301.2"
}

test "a refused figure is reported, though the thumb index turns a phone away from it" {
  tab = open_with_touch(390, 800)
  tab.tap(css("[role=tab]:nth-of-type(4)"))
  tab.type("Stock of lot D", "1,500")
  tab.tap(css("[role=tab]:nth-of-type(5)"))
  expect letters(tab) == "E"
  expect warning_in_sight(tab) == "“1,500” wasn’t kept as Morning Star’s stock. {stock_advice}"
  tab.tap(css("[role=tab]:nth-of-type(4)"))
  expect tab.value("Stock of lot D") == "5"
}

test "a refused figure is reported, though the switch puts its column away" {
  tab = open_tab("/")
  tab.resize(1280, 900)
  put_on_the_page(tab, six_columns())
  tab.type("Stock of lot A", "1,500")
  tab.click("Leaders only")
  expect letters(tab) == "DEF"
  expect warning_in_sight(tab) == "“1,500” wasn’t kept as Wren’s Early’s stock. {stock_advice}"
}

// What the only warning says. It has to be inside the window, uncovered, and clear of the slip.
fn warning_in_sight(tab: BrowserTab) -> Text {
  box = tab.bounding_box(role(:alert))
  expect box.y >= 0.0 and not box.overlaps(tab.bounding_box(css(".slip")))
  for (x, y) in [(2.0, 2.0), (box.width - 2.0, box.height - 2.0)] {
    tab.point_at(role(:alert), x, y)
  }

  // Pointing at it would have scrolled it into the window.
  expect tab.bounding_box(role(:alert)) == box
  tab.texts(role(:alert)).join("")
}
