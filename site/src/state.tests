import test_tabs { css, open_tab }
import ./reading { enter, scores, totals }

with test_tabs

test "weights, scores and figures outlast a reload" {
  tab = open_tab("/")
  tab.type("Cost weight", "9")
  tab.click("Pine of lot B: 1")
  enter(tab, "Stock of lot D", "7.125")
  tab.reload()
  expect tab.value("Cost weight") == "9" and tab.value("Stock of lot D") == "7.125"
  expect scores(tab, "lot B") == [5, 1, 2, 2]
}

test "a weight moved in one tab keeps a score given in another" {
  (first, second) = (open_tab("/"), open_tab("/"))
  first.click("Pine of lot B: 1")
  second.type("Cost weight", "9")
  expect scores(second, "lot B") == [5, 1, 2, 2]
  expect first.value("Cost weight") == "9" and totals(first) == totals(second)
}

test "a save that breaks the limits isn't used, and the page says so" {
  tab = open_tab("/")
  tab.type("Cost weight", "9")
  text = tab.stored(:local, "stand-in-hop") else panic("nothing was saved")
  tab.store(:local, "stand-in-hop", text.replace("14.4", "0.0"))
  tab.reload()
  expect tab.has_text(css(".alert"), "couldn’t be read")
  expect tab.value("Alpha acid of lot B") == "14.4"
}

test "the comparison still works when nothing can be saved" {
  tab = open_tab("/")
  tab.set_storage_full(true)
  tab.type("Supply weight", "10")
  expect totals(tab) == ["231.6", "241.8", "254.4", "201.2"]
  expect tab.has_text(css("#notices"), "save")
}
