// What fits in a window of each size, and what stays in line or in place.
import test_tabs { css, open_tab }
import ./acting { enter }
import ./opening { desktop, laptop, open_on, open_the_leaders_on, open_with_blend, phone }
import ./reading { places }

with test_tabs

test "at 1280 wide, five whole columns fit beside the original, with no need of the index" {
  tab = open_with_blend(1, 2, 5)
  for width in [1280, 1320, 1920] {
    tab.resize(width, 800)
    expect not tab.overflows_horizontally(css(".pages, html"))
    expect not tab.is_visible(css(".thumb-index"))
  }

  tab.resize(1220, 800)
  expect tab.is_visible(css(".thumb-index"))
}

test "beside five columns, the original's note stands clear of the heading below it" {
  tab = open_with_blend(1, 2, 5)
  tab.resize(1280, 800)
  note = tab.bounding_box(css(".verso .standing"))
  heading = tab.bounding_boxes(css(".chapter h2"))[0]
  expect heading.y - (note.y + note.height) >= 12.0
}

test "a phone's first screen shows a slider, clear of the slip" {
  tab = if each(true, false) { open_on(phone) } else { open_tab("/") }
  tab.resize(390, 800)
  slider = tab.bounding_box("Citrus weight")
  expect slider.y + slider.height < tab.bounding_box(css(".slip")).y < 800.0
}

test "a long name doesn't push the page off a phone" {
  tab = open_tab("/")
  tab.resize(360, 740)
  enter(tab, "Name of lot A", "Hallertauermittelfrüh".repeat(3))
  expect not tab.overflows_horizontally(css("html"))
  expect not tab.overflows_horizontally(css(".pages"))
}

test "a long name leaves its drawing and figures in line with its neighbors'" {
  tab = open_with_blend(1, 2, 5)
  tab.resize(1280, 800)
  enter(tab, each("Name of lot A", "Name of the original"), "Hallertauer Mittelfrüh ".repeat(4))
  for part in [".rose", ".per-batch", ".standing", ".total b"] {
    tops = tab.bounding_boxes(css(part)).map(box => box.y)
    expect tops.size >= 5 and tops.all(top => top == tops[0])
  }
}

test "a long name for the original moves no column sideways" {
  tab = open_the_leaders_on(desktop)
  before = places(tab)
  enter(tab, "Name of the original", "Hallertauermittelfrüh".repeat(3))
  expect places(tab) == before
}

test "nothing that she can write in any field, however wide, moves a column sideways" {
  set_time_limit(120s)
  tab = open_the_leaders_on(laptop)
  tab.resize(1920, 1080)
  if each(false, true) { tab.click("Leaders only") }
  for (field, widest) in [
    ("Name of lot D", "W".repeat(40)),
    ("Alpha acid of lot D", "0.11"),
    ("Price of lot D", "9999.99"),
    ("Stock of lot D", "99999.999"),
    ("Name of the original", "Long name ".repeat(6)),
    ("Name of the original", "W".repeat(40)),
    ("Alpha acid of the original", "99.99"),
    ("Price of the original", "9999.99"),
    ("Price of the original", "W".repeat(40)),  // The warning repeats it.
    ("Amount of the original in one batch", "499.999"),
    ("Batches wanted", "24"),  // No more casks than this are drawn.
    ("Batches wanted", "999"),
  ] {
    before = places(tab)
    enter(tab, field, widest)
    expect places(tab)[..before.size] == before
  }
}
