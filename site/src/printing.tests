// Which columns a printout has, and that they fit. test/printout.mjs checks its later sheets.
import test_tabs { css, open_tab }
import ./acting { describe_tinker }
import ./bench { Bench }
import ./example { example_bench, old_friar }
import ./opening { open_with_blend, put_on_the_page, six_columns }
import ./reading { letters, put_away_line, totals }

with test_tabs

test "a printout has every lot, however many there are" {
  set_time_limit(120s)
  tab = open_tab("/")
  tab.resize(718, 1047)
  tab.set_printing(true)
  var growing = Bench { ..example_bench(), lots: Map() }
  for count in 1..=12 {
    growing.add_lot(old_friar)
    put_on_the_page(tab, growing)
    expect totals(tab).size == count and not tab.overflows_horizontally(css(".pages, html"))
  }
}

test "a fifth lot isn't cut off a printout" {
  tab = open_tab("/")
  tab.click("Add a lot")
  describe_tinker(tab)
  tab.click("Add to the bench")
  tab.resize(718, 1047)  // This is a sheet of A4, inside its margins.
  tab.set_printing(true)
  expect not tab.overflows_horizontally(css(".pages"))
}

test "a printout has the blends, with both amounts" {
  tab = open_with_blend(1, 2, 3)
  tab.resize(718, 1047)
  tab.set_printing(true)
  expect not tab.overflows_horizontally(css(".pages, html"))
  expect tab.texts(css(".amounts .part")) == ["Wren’s Early 0.52 kg", "North Beacon 1.212 kg"]
}

test "a printout has the leaders and the line, and doesn't shrink for the rest" {
  tab = open_tab("/")
  tab.resize(718, 1047)
  tab.click("Leaders only")
  tab.set_printing(true)
  full_size = tab.bounding_box(css(".total .ink-4 b")).height
  put_on_the_page(tab, six_columns())
  expect letters(tab) == "DEF" and not tab.is_visible("Leaders only")
  expect put_away_line(tab) == ["Put away: A Wren’s Early, B North Beacon and C Old Friar."]
  expect tab.bounding_box(css(".total .ink-4 b")).height == full_size
  expect not tab.overflows_horizontally(css(".pages, html"))
}
