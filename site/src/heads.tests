import test_tabs { css, open_tab }
import ./reading { describe_tinker, enter, headline, lot_names, scores, totals }

with test_tabs

test "removing the winner leaves the other totals as they were, and can be undone" {
  tab = open_tab("/")
  tab.double_click("Remove lot A")
  expect totals(tab) == ["189.3", "184.4", "201.2"]
  expect headline(tab) == "North Beacon is the best stand-in."
  tab.click("Undo")
  expect lot_names(tab) == ["Wren’s Early", "North Beacon", "Old Friar", "Morning Star"]
}

test "after a removal, an entry goes to the lot that it's written under" {
  tab = open_tab("/")
  tab.click("Remove lot B")
  tab.click("Add a lot")
  describe_tinker(tab)
  tab.click("Add to the bench")
  enter(tab, "Name of lot B", "Young Friar")
  tab.click("Citrus of lot D: 1")
  expect lot_names(tab) == ["Wren’s Early", "Young Friar", "Morning Star", "Tinker"]
  expect scores(tab, "lot C") == [4, 2, 3, 2] and scores(tab, "lot D") == [1, 2, 3, 0]

  for field in ["Alpha acid", "Price", "Stock"] { enter(tab, "{field} of lot B", "9") }
  expect tab.texts(css(".ink-2 .figure")) == ["2.4 kg", "$21.60", "3 covered"]
}

test "a cleared bench keeps the original, and takes a first lot" {
  tab = open_tab("/")
  tab.click("Clear the bench")
  tab.reload()
  expect headline(tab) == "There’s nothing to compare yet."
  expect tab.value("Name of the original") == "Larkhill Gold"

  tab.click("Add the first lot")
  describe_tinker(tab)
  tab.click("Add to the bench")
  expect totals(tab) == ["218.0"]
  expect tab.has_text(css(".sentence"), "No change of priorities")
}

test "the example can be brought back" {
  tab = open_tab("/")
  tab.type("Cost weight", "0")
  tab.click("Clear the bench")
  tab.click("Bring back the example")
  expect totals(tab) == ["196.6", "189.3", "184.4", "201.2"]
}

test "bringing back the example says that it has replaced her original" {
  tab = open_tab("/")
  tab.click("Clear the bench")
  enter(tab, "Name of the original", "Her Own")
  tab.click("Bring back the example")
  expect tab.has_text(css(".toasts"), "replaced Her Own and your weights")
}

test "each button that discards her entries points to Undo, which brings them all back" {
  tab = open_tab("/")
  enter(tab, "Name of the original", "Her Own")
  for button in ["Remove lot A", "Clear the bench", "Bring back the example"] {
    tab.reload()
    before = tab.stored(:local, "stand-in-hop")
    tab.click(button)
    expect tab.has_text(css("body"), "Undo brings")
    tab.click("Undo")
    expect tab.stored(:local, "stand-in-hop") == before
    tab.click("Redo")
  }
}
