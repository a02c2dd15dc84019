// Where a column stands when an entry brings it back under "Leaders only".
import test_tabs { css, open_tab }
import ./acting { click_at, enter, scroll_down, tap_at }
import ./opening { desktop, open_the_leaders_on, touch_screen }
import ./reading {
  letters, letters_in_sight, line, lot_names, places, scores, standings, thumbs, totals,
}

with test_tabs

test "on a tablet, a second score lands on the same lot as the first" {
  set_time_limit(120s)
  (width, height) = each((1024, 768), (820, 1180))
  tab = open_the_leaders_on(touch_screen(width, height))
  scroll_down(tab, 600.0)
  (before, pine) = (places(tab), tab.bounding_box("Pine of lot D: 1"))
  tab.tap("Citrus of lot D: 3")
  expect letters(tab) == "DEFA" and thumbs(tab) == "DEFA" and totals(tab)[0] == "194.7"
  expect places(tab)[..3] == before
  tap_at(tab, pine)
  expect totals(tab)[0] == "186.7" and scores(tab, "lot A") == [4, 2, 4, 1]

  tab.tap(css("[role=tab]", showing: "Wren’s Early"))
  expect letters_in_sight(tab).ends_with("A")
  tab.type("Supply weight", "4")
  expect letters(tab) == "AEF" and totals(tab) == ["201.6", "223.2", "217.0"]
}

test "on a desktop, a second figure lands on the same lot as the first" {
  tab = open_the_leaders_on(desktop)
  scroll_down(tab, 900.0)
  price = tab.bounding_box("Price of lot D")
  enter(tab, "Alpha acid of lot D", "6")
  expect letters_in_sight(tab) == "DEFA" and totals(tab)[0] == "196.4"
  click_at(tab, price)
  for key in ["ctrl+a", "2", "9", "enter"] { tab.press(key) }
  expect totals(tab)[0] == "197.2" and tab.value("Price of lot A") == "34.00"
  tab.click("Undo")
  expect letters(tab) == "AEF"
  tab.click("Undo")
  expect letters(tab) == "DEF"
}

test "one click removes a lot, though it ends an entry that brings a column back" {
  tab = open_the_leaders_on(desktop)
  tab.type("Alpha acid of lot D", "6")
  scroll_down(tab, -3000.0)
  click_at(tab, tab.bounding_box("Remove lot D"))
  expect letters(tab) == "ADE" and totals(tab) == ["196.6", "213.2", "207.0"]
  expect lot_names(tab)[0] == "Wren’s Early"
}

test "each column that comes back stands last, until the switch puts them in order" {
  tab = open_the_leaders_on(desktop)
  before = places(tab)
  tab.click("Citrus of the original: 2")
  expect letters(tab) == "DEFC" and totals(tab) == ["180.7", "185.2", "193.0", "212.4"]
  expect standings(tab)[3] == "Best stand-in"
  between = places(tab)
  tab.click("Citrus of the original: 5")
  expect letters(tab) == "DEFCB" and totals(tab) == ["194.7", "213.2", "193.0", "170.4", "203.3"]
  expect between[..3] == before and places(tab)[..4] == between
  expect line(tab) == ["Put away: A Wren’s Early."]

  tab.click("Leaders only")
  expect letters(tab) == "ABCDEF"
  tab.click("Leaders only")
  expect letters(tab) == "BDE"
}

test "columns that come back together go by their letters, on a printout too" {
  tab = open_the_leaders_on(desktop)
  enter(tab, "Amount of the original in one batch", "11")
  expect letters(tab) == "DEFAB" and totals(tab) == ["201.2", "190.7", "180.6", "181.6", "170.4"]
  expect standings(tab)[3] == "Can’t cover one batch: its 12 kg is 0.375 kg short"
  expect line(tab) == ["Put away: C Old Friar."]

  tab.resize(718, 1047)
  tab.set_printing(true)
  expect letters(tab) == "DEFAB" and not tab.overflows_horizontally(css(".pages, html"))
}

test "the leaders leave room for the rest of a bench that fits the window" {
  tab = open_the_leaders_on(desktop)
  if each(false, true) { tab.resize(1920, 1080) }
  for control in ["Remove blend F", "Remove blend E"] { tab.click(control) }
  expect letters(tab) == "ABD"
  before = places(tab)
  tab.click("Citrus of lot D: 2")
  expect letters_in_sight(tab) == "ABDC" and totals(tab) == ["196.6", "189.3", "180.7", "184.4"]
  expect places(tab)[..3] == before and not tab.overflows_horizontally(css(".pages"))
}

test "a change of shares leaves its blend where it was" {
  tab = open_the_leaders_on(desktop)
  before = places(tab)
  tab.type("Shares of blend F", "90% and 10%")
  expect letters(tab) == "DEFA" and totals(tab)[2] == "194.3" and places(tab)[..3] == before
}

test "a column that another tab's score brings back stands last too" {
  tab = open_the_leaders_on(desktop)
  open_tab("/").click("Citrus of lot D: 3")
  expect letters(tab) == "DEFA"
}

test "a clear bench has the whole right-hand page, whatever the switch" {
  tab = open_the_leaders_on(desktop)
  tab.click("Clear the bench")
  with_the_switch = tab.bounding_boxes(css(".empty-bench"))
  tab.click("Leaders only")
  expect tab.bounding_boxes(css(".empty-bench")) == with_the_switch
}
