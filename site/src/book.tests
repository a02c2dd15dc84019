import test_tabs { css, open_tab, wait }
import ./acting { describe_tinker, enter, scroll_across, scroll_down, swipe }
import ./hops { letter }
import ./marks { Criterion }
import ./opening { desktop, laptop, open_on, open_the_leaders_on, open_with_blend, phone, put_on_the_page, six_columns, touch_screen }
import ./reading { letters, letters_in_sight, lot_names, places, scores, standings, thumbs, totals }

with test_tabs

test "on a phone one lot faces the original, and the index lists them all" {
  tab = open_tab("/")
  tab.resize(390, 800)
  expect lot_names(tab) == ["Wren’s Early"]
  expect tab.texts(css(".thumb-index small"))
    == ["196.6, the best", "189.3", "184.4", "can’t cover a batch"]

  tab.click(css("[role=tab]:nth-of-type(4)"))
  expect standings(tab) == ["Can’t cover one batch: its 1.8 kg is 0.36 kg short"]
  tab.click("Remove lot D")
  expect lot_names(tab) == ["Wren’s Early"]
}

test "the index turns to its selected tab, once the book has been scrolled away" {
  tab = open_tab("/")
  tab.resize(1024, 768)
  put_on_the_page(tab, six_columns())
  scroll_across(tab, 1000.0)
  expect letters_in_sight(tab) == "DEF"
  tab.click(css("[role=tab]:nth-of-type(1)"))
  expect letters_in_sight(tab) == "ABC"

  tab.click(css("[role=tab]:nth-of-type(6)"))
  scroll_across(tab, -1000.0)
  expect letters_in_sight(tab) == "ABC"
  tab.click(css("[role=tab]:nth-of-type(6)"))
  expect letters_in_sight(tab) == "DEF"
}

test "choosing a tab in any way brings its column into sight, wherever the book was" {
  set_time_limit(120s)
  tab = open_on(touch_screen(820, 1180), six_columns())
  (way, distance) = (each("click", "tap", "key"), each(-1000.0, 1000.0))
  for at, key in ["home", "enter", "space", "enter", "space", "end"] {
    thumb = css("[role=tab]:nth-of-type({at + 1})")
    for _ in 0..2 {  // The second time, it's selected already.
      scroll_across(tab, distance)
      match way {
        "click" => tab.click(thumb)
        "tap" => tab.tap(thumb)
        else =>
          tab.press_in(if key is "home" | "end" { css("[aria-selected=true]") } else { thumb }, key)
      }

      expect letters_in_sight(tab).contains(letter(at))
    }
  }
}

test "a long name doesn't push the page off a phone" {
  tab = open_tab("/")
  tab.resize(360, 740)
  enter(tab, "Name of lot A", "Hallertauermittelfrüh".repeat(3))
  expect not tab.overflows_horizontally(css("html"))
  expect not tab.overflows_horizontally(css(".pages"))
}

test "a lot that's added beyond the edge of the page is brought into sight" {
  tab = open_tab("/")
  tab.resize(1024, 800)
  tab.click("Add a lot")
  describe_tinker(tab)
  tab.click("Add to the bench")
  wait(1s)
  head = tab.bounding_box(css("th.ink-5"))
  expect head.x + head.width < 1024.0
}

test "a fifth lot isn't cut off a printout" {
  tab = open_tab("/")
  tab.click("Add a lot")
  describe_tinker(tab)
  tab.click("Add to the bench")
  tab.resize(718, 1047)  // This is a sheet of A4, inside its margins.
  tab.set_printing(true)
  expect not tab.overflows_horizontally(css(".pages"))
}

test "scrolling a phone from a slider leaves its weight alone" {
  tab = open_on(phone)
  swipe(tab, "Pine weight", (150.0, 14.0), (150.0, -100.0))
  expect tab.value("Pine weight") == "4"
}

test "a scroll changes nothing, whichever control it begins on" {
  set_time_limit(120s)
  tab = open_on(phone)
  before = totals(tab)
  sliders = Criterion.all.map(criterion => "{criterion.label} weight")
  for control in sliders + ["Remove lot A", "Pine of lot A: 0", "Stock of lot A", "Try it"] {
    swipe(tab, control, (10.0, 12.0), (14.0, -80.0))
    expect totals(tab) == before and tab.is_disabled("Undo")
  }
}

test "a finger sets a weight by a tap, or by a drag along its slider" {
  tab = open_on(phone)
  swipe(tab, "Pine weight", (65.0, 14.0), (5.0, 20.0))
  expect tab.value("Pine weight") == "0"
  tab.tap("Pine weight")
  expect tab.value("Pine weight") == "5"
  tab.tap("Undo")
  expect tab.value("Pine weight") == "0"
}

test "a figure that was just typed counts once a finger drags a slider" {
  tab = open_on(phone)
  tab.type("Stock of lot A", "1")
  tab.finger_down("Pine weight", 65.0, 14.0)
  tab.finger_move("Pine weight", 5.0, 14.0)
  tab.finger_up()
  expect tab.value("Pine weight") == "0"
  expect standings(tab) == ["Can’t cover one batch: its 1 kg is 1.7 kg short"]
}

test "a figure that was just typed is kept, though a finger's drag puts its column away" {
  tab = open_the_leaders_on(phone)
  tab.type("Price of lot D", "32")
  scroll_down(tab, -300.0)
  tab.finger_down("Supply weight", 110.0, 14.0)
  track = tab.bounding_box("Supply weight")
  expect letters(tab) == "C"
  tab.finger_move("Supply weight", 5.0, 14.0)
  tab.finger_up()
  expect letters(tab) == "D" and tab.bounding_box("Supply weight") == track
  expect tab.value("Price of lot D") == "32.00"
}

test "a figure that was just typed is kept, though a score or Try it changes the leaders" {
  tab = open_the_leaders_on(laptop)
  tab.type("Price of lot D", "32")
  tab.click("Citrus of lot D: 3")
  expect letters(tab) == "DEFA"
  tab.click("Undo")
  expect tab.value("Price of lot D") == "32.00"

  for (slider, notch) in [("Citrus weight", 5), ("Pine weight", 0)] { tab.type(slider, "{notch}") }
  tab.type("Price of lot B", "37")
  tab.click("Try it")
  expect letters(tab) == "DEF"
  tab.click("Leaders only")
  expect tab.value("Price of lot B") == "37.00"
}

test "a slider stays under a finger as the book turns from a blend to a lot" {
  tab = open_the_leaders_on(phone)
  tab.resize(390, 1400)
  tab.tap(css("[role=tab]:nth-of-type(3)"))
  track = tab.bounding_box("Supply weight")
  tab.finger_down("Supply weight", 50.0, 14.0)
  tab.finger_move("Supply weight", 5.0, 14.0)
  expect letters(tab) == "A" and tab.bounding_box("Supply weight") == track
}

test "a score that follows typing is kept, though the entry drops its column from the leaders" {
  set_time_limit(120s)
  tab = open_the_leaders_on(phone)
  tab.type("Price of lot D", "300")
  if each(true, false) { tab.tap("Pine of lot D: 1") } else { tab.click("Pine of lot D: 1") }
  expect letters(tab) == "D"
  tab.resize(1280, 800)
  tab.click("Leaders only")
  expect tab.value("Price of lot D") == "300.00" and scores(tab, "lot D") == [4, 1, 3, 2]
}

test "a scroll that begins on a slider doesn't turn the book from a leader" {
  tab = open_the_leaders_on(phone)
  tab.click(css("[role=tab]:nth-of-type(3)"))
  swipe(tab, "Supply weight", (5.0, 14.0), (5.0, -100.0))
  expect tab.value("Supply weight") == "3" and letters(tab) == "F"
}

test "a scroll that begins on a slider doesn't put away a column that she's scoring" {
  tab = open_the_leaders_on(phone)
  tab.tap("Citrus of lot D: 3")
  swipe(tab, "Supply weight", (5.0, 14.0), (5.0, -100.0))
  expect tab.value("Supply weight") == "3" and letters(tab) == "D" and totals(tab) == ["194.7"]
  expect thumbs(tab) == "DEFA"
}

test "a scroll that begins on a slider doesn't turn a tablet from a column that came back" {
  tab = open_the_leaders_on(touch_screen(820, 1180))
  for control in ["Citrus of lot D: 3", css("[role=tab]:nth-of-type(4)")] { tab.tap(control) }

  expect letters_in_sight(tab) == "FA"
  swipe(tab, "Citrus weight", (5.0, 14.0), (5.0, -100.0))
  expect tab.value("Citrus weight") == "7" and letters_in_sight(tab) == "FA"
}

test "a scroll that begins on any slider leaves every column in its place" {
  set_time_limit(120s)
  tab = open_the_leaders_on(touch_screen(820, 1180))
  for control in ["Citrus of the original: 2", "Citrus of the original: 5"] { tab.tap(control) }

  for at, criterion in Criterion.all {
    // Each time, the book is turned a little further.
    scroll_across(tab, 70.0)
    (before, x) = (places(tab), if at % 2 == 0 { 5.0 } else { 145.0 })
    swipe(tab, "{criterion.label} weight", (x, 14.0), (x, -100.0))
    expect letters(tab) == "DEFCB" and places(tab) == before
  }
}

test "the focus stays in its row when its column is put away" {
  tab = open_the_leaders_on(phone)
  enter(tab, "Price of lot D", "300")
  expect tab.is_focused("Price of lot D")
  open_tab("/").type("Supply weight", "4")
  tab.press("tab")
  expect tab.is_focused("Price of the original")
}

test "at 1280 wide, five whole columns fit beside the original, with no need of the index" {
  tab = open_with_blend(1, 2, 5)
  for width in [1280, 1320, 1920] {
    tab.resize(width, 800)
    expect not tab.overflows_horizontally(css(".pages, html"))
    expect not tab.is_visible(css(".thumb-index"))
  }

  tab.resize(1220, 800)
  expect tab.is_visible(css(".thumb-index"))
}

test "beside five columns, the original's note stands clear of the heading below it" {
  tab = open_with_blend(1, 2, 5)
  tab.resize(1280, 800)
  note = tab.bounding_box(css(".verso .standing"))
  heading = tab.bounding_boxes(css(".chapter h2"))[0]
  expect heading.y - (note.y + note.height) >= 12.0
}

test "the index has room for both of a blend's lots, by their present letters" {
  tab = open_with_blend(2, 4, 3)
  for width in [330, 390, 1024] {
    tab.resize(width, 800)
    expect tab.texts(css(".thumb-index .lot-name"))[3..] == ["D Morning Star", "E 30% B, 70% D"]
    expect not tab.overflows_horizontally(css("[role=tab]:nth-of-type(5) .lot-name"))
  }

  tab.click("Remove lot A")
  expect tab.texts(css(".thumb-index .lot-name"))[3] == "D 30% A, 70% C"
}

test "a long name leaves its drawing and figures in line with its neighbors'" {
  tab = open_with_blend(1, 2, 5)
  tab.resize(1280, 800)
  enter(tab, each("Name of lot A", "Name of the original"), "Hallertauer Mittelfrüh ".repeat(4))
  for part in [".rose", ".per-batch", ".standing", ".total b"] {
    tops = tab.bounding_boxes(css(part)).map(box => box.y)
    expect tops.size >= 5 and tops.all(top => top == tops[0])
  }
}

test "a long name for the original moves no column sideways" {
  tab = open_the_leaders_on(desktop)
  before = places(tab)
  enter(tab, "Name of the original", "Hallertauermittelfrüh".repeat(3))
  expect places(tab) == before
}

test "nothing that she can write in any field, however wide, moves a column sideways" {
  set_time_limit(120s)
  tab = open_the_leaders_on(laptop)
  tab.resize(1920, 1080)
  if each(false, true) { tab.click("Leaders only") }
  for (field, widest) in [
    ("Name of lot D", "W".repeat(40)),
    ("Alpha acid of lot D", "0.11"),
    ("Price of lot D", "9999.99"),
    ("Stock of lot D", "99999.999"),
    ("Name of the original", "Long name ".repeat(6)),
    ("Name of the original", "W".repeat(40)),
    ("Alpha acid of the original", "99.99"),
    ("Price of the original", "9999.99"),
    ("Price of the original", "W".repeat(40)),  // The warning repeats it.
    ("Amount of the original in one batch", "499.999"),
    ("Batches wanted", "24"),  // No more casks than this are drawn.
    ("Batches wanted", "999"),
  ] {
    before = places(tab)
    enter(tab, field, widest)
    expect places(tab)[..before.size] == before
  }
}

test "a phone's first screen shows a slider, clear of the slip" {
  tab = if each(true, false) { open_on(phone) } else { open_tab("/") }
  tab.resize(390, 800)
  slider = tab.bounding_box("Citrus weight")
  expect slider.y + slider.height < tab.bounding_box(css(".slip")).y < 800.0
}

test "a printout has the blends, with both amounts" {
  tab = open_with_blend(1, 2, 3)
  tab.resize(718, 1047)
  tab.set_printing(true)
  expect not tab.overflows_horizontally(css(".pages, html"))
  expect tab.texts(css(".amounts .part")) == ["Wren’s Early 0.52 kg", "North Beacon 1.212 kg"]
}
