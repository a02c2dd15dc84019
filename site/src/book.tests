import test_tabs { css, open_tab, wait }
import ./reading { describe_tinker, enter, lot_names, standings }

with test_tabs

test "on a phone one lot faces the original, and the index lists them all" {
  tab = open_tab("/")
  tab.resize(390, 800)
  expect lot_names(tab) == ["Wren’s Early"]
  expect tab.texts(css(".thumb-index small"))
    == ["196.6, the best", "189.3", "184.4", "can’t cover a batch"]

  tab.click(css("[role=tab]:nth-of-type(4)"))
  expect standings(tab) == ["Can’t cover one batch: its 1.8 kg is 0.36 kg short"]
  tab.click("Remove lot D")
  expect lot_names(tab) == ["Wren’s Early"]
}

test "a long name doesn't push the page off a phone" {
  tab = open_tab("/")
  tab.resize(360, 740)
  enter(tab, "Name of lot A", "Hallertauermittelfrüh".repeat(3))
  expect not tab.overflows_horizontally(css("html"))
  expect not tab.overflows_horizontally(css(".pages"))
}

test "a lot that's added beyond the edge of the page is brought into sight" {
  tab = open_tab("/")
  tab.resize(1024, 800)
  tab.click("Add a lot")
  describe_tinker(tab)
  tab.click("Add to the bench")
  wait(1s)
  head = tab.bounding_box(css("th.ink-5"))
  expect head.x + head.width < 1024.0
}
