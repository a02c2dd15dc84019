// The thumb index, and which column the book turns to when they can't all be in sight.
import test_tabs { css, open_tab, wait }
import ./acting { describe_tinker, scroll_across }
import ./hops { letter }
import ./opening {
  laptop, open_on, open_the_leaders_on, open_with_blend, put_on_the_page, six_columns, touch_screen,
}
import ./reading { column_names, letters, letters_in_sight, standings, thumbs }

with test_tabs

test "on a phone one lot faces the original, and the index lists them all" {
  tab = open_tab("/")
  tab.resize(390, 800)
  expect column_names(tab) == ["Wren’s Early"]
  expect tab.texts(css(".thumb-index small"))
    == ["196.6, the best", "189.3", "184.4", "can’t cover a batch"]

  tab.click(css("[role=tab]:nth-of-type(4)"))
  expect standings(tab) == ["Can’t cover one batch: its 1.8 kg is 0.36 kg short"]
  tab.click("Remove lot D")
  expect column_names(tab) == ["Wren’s Early"]
}

test "the index turns to its selected tab, once the book has been scrolled away" {
  tab = open_tab("/")
  tab.resize(1024, 768)
  put_on_the_page(tab, six_columns())
  scroll_across(tab, 1000.0)
  expect letters_in_sight(tab) == "DEF"
  tab.click(css("[role=tab]:nth-of-type(1)"))
  expect letters_in_sight(tab) == "ABC"

  tab.click(css("[role=tab]:nth-of-type(6)"))
  scroll_across(tab, -1000.0)
  expect letters_in_sight(tab) == "ABC"
  tab.click(css("[role=tab]:nth-of-type(6)"))
  expect letters_in_sight(tab) == "DEF"
}

test "choosing a tab in any way brings its column into sight, wherever the book was" {
  set_time_limit(120s)
  tab = open_on(touch_screen(820, 1180), six_columns())
  (way, distance) = (each("click", "tap", "key"), each(-1000.0, 1000.0))
  for at, key in ["home", "enter", "space", "enter", "space", "end"] {
    thumb = css("[role=tab]:nth-of-type({at + 1})")
    for _ in 0..2 {  // The second time, it's selected already.
      scroll_across(tab, distance)
      match way {
        "click" => tab.click(thumb)
        "tap" => tab.tap(thumb)
        else =>
          tab.press_in(if key is "home" | "end" { css("[aria-selected=true]") } else { thumb }, key)
      }

      expect letters_in_sight(tab).contains(letter(at))
    }
  }
}

test "the index has room for both of a blend's lots, by their present letters" {
  tab = open_with_blend(2, 4, 3)
  for width in [330, 390, 1024] {
    tab.resize(width, 800)
    expect tab.texts(css(".thumb-index .column-name"))[3..] == ["D Morning Star", "E 30% B, 70% D"]
    expect not tab.overflows_horizontally(css("[role=tab]:nth-of-type(5) .column-name"))
  }

  tab.click("Remove lot A")
  expect tab.texts(css(".thumb-index .column-name"))[3] == "D 30% A, 70% C"
}

test "a lot that's added beyond the edge of the page is brought into sight" {
  tab = open_tab("/")
  tab.resize(1024, 800)
  tab.click("Add a lot")
  describe_tinker(tab)
  tab.click("Add to the bench")
  wait(1s)
  head = tab.bounding_box(css("th.ink-5"))
  expect head.x + head.width < 1024.0
}

test "a phone turns to the first column that stays, and doesn't turn back" {
  tab = open_tab("/")
  tab.resize(390, 800)
  put_on_the_page(tab, six_columns())
  expect column_names(tab) == ["Wren’s Early"]
  tab.click("Leaders only")
  expect column_names(tab) == ["Morning Star"] and thumbs(tab) == "DEF"
  tab.click("Citrus of lot D: 3")
  tab.type("Supply weight", "4")
  expect column_names(tab) == ["Wren’s Early"] and thumbs(tab) == "AEF"

  tab.click("Leaders only")
  expect column_names(tab) == ["Wren’s Early"]
    and tab.texts(css(".thumb-index small"))[3] == "197.2"
}

test "a phone keeps to a column that stays, though another comes before it" {
  tab = open_the_leaders_on(laptop)
  tab.resize(390, 800)
  tab.type("Supply weight", "0")
  expect letters(tab) == "D" and thumbs(tab) == "ADE"
  tab.click(css("[role=tab]:nth-of-type(3)"))
  tab.type("Supply weight", "7")
  expect letters(tab) == "E" and thumbs(tab) == "CEF"
}
