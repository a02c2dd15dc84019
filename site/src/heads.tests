// Removing a column, changing a blend's shares, and clearing the bench.
import test_tabs { css, open_tab }
import ./acting { describe_tinker, enter }
import ./opening { open_with_blend }
import ./reading { column_names, headline, scores, standings, totals }

with test_tabs

test "removing the winner leaves the other totals as they were, and can be undone" {
  tab = open_tab("/")
  tab.double_click("Remove lot A")
  expect totals(tab) == ["189.3", "184.4", "201.2"]
  expect headline(tab) == "North Beacon is the best stand-in."
  tab.click("Undo")
  expect column_names(tab) == ["Wren’s Early", "North Beacon", "Old Friar", "Morning Star"]
}

test "after a removal, an entry goes to the lot that it's written under" {
  tab = open_tab("/")
  tab.click("Remove lot B")
  tab.click("Add a lot")
  describe_tinker(tab)
  tab.click("Add to the bench")
  enter(tab, "Name of lot B", "Young Friar")
  tab.click("Citrus of lot D: 1")
  expect column_names(tab) == ["Wren’s Early", "Young Friar", "Morning Star", "Tinker"]
  expect scores(tab, "lot C") == [4, 2, 3, 2] and scores(tab, "lot D") == [1, 2, 3, 0]

  for field in ["Alpha acid", "Price", "Stock"] { enter(tab, "{field} of lot B", "9") }
  expect tab.texts(css(".ink-2 .figure")) == ["2.4 kg", "$21.60", "3 covered"]
}

test "a cleared bench keeps the original, and takes a first lot" {
  tab = open_tab("/")
  tab.click("Clear the bench")
  tab.reload()
  expect headline(tab) == "There’s nothing to compare yet."
  expect tab.value("Name of the original") == "Larkhill Gold"
  expect tab.texts(css(".hop-name")) == ["Larkhill Gold", "The bench is clear."]

  tab.click("Add the first lot")
  describe_tinker(tab)
  tab.click("Add to the bench")
  expect totals(tab) == ["218.0"]
  expect tab.has_text(css(".sentence"), "No change of priorities")
}

test "the example can be brought back" {
  tab = open_tab("/")
  tab.type("Cost weight", "0")
  tab.click("Clear the bench")
  tab.click("Bring back the example")
  expect totals(tab) == ["196.6", "189.3", "184.4", "201.2"]
}

test "bringing back the example says that it has replaced her original" {
  tab = open_tab("/")
  tab.click("Clear the bench")
  enter(tab, "Name of the original", "Her Own")
  tab.click("Bring back the example")
  expect tab.has_text(css(".toasts"), "replaced Her Own and your weights")
}

test "each button that discards her entries points to Undo, which brings them all back" {
  tab = open_tab("/")
  enter(tab, "Name of the original", "Her Own")
  for button in ["Remove lot A", "Clear the bench", "Bring back the example"] {
    tab.reload()
    before = tab.stored(:local, "stand-in-hop")
    tab.click(button)
    expect tab.has_text(css("body"), "Undo brings")
    tab.click("Undo")
    expect tab.stored(:local, "stand-in-hop") == before
    tab.click("Redo")
  }
}

test "a blend's shares are changed in its column, and stay when the weights change" {
  tab = open_with_blend(1, 2, 5)
  tab.type("Shares of blend E", "30% and 70%")
  expect tab.texts(css(".amounts .part")) == ["Wren’s Early 0.52 kg", "North Beacon 1.212 kg"]
  expect tab.texts(css(".ink-5 .figure")) == ["1.732 kg", "$61.31", "8 covered"]
  expect totals(tab)[4] == "206.8"
  expect tab.has_text(
    css(".sentence"),
    "is 3 notches: lower the supply weight from 3 to 0, and Wren’s Early wins.",
  )

  tab.click("Try it")
  tab.reload()
  expect headline(tab) == "Wren’s Early is the best stand-in."
  expect column_names(tab)[4] == "30% Wren’s Early with 70% North Beacon"
  expect tab.value("Shares of blend E") == "3"
}

test "a blend whose shares leave it short stays, and wins at no notch" {
  tab = open_with_blend(1, 4, 2)
  expect tab.count(css(".track .ink-5")) > 0
  tab.type("Shares of blend E", "10% and 90%")
  expect tab.texts(css(".amounts .part")) == ["Wren’s Early 0.221 kg", "Morning Star 1.984 kg"]
  expect standings(tab)[4] == "Can’t cover one batch: Morning Star is 0.184 kg short"
  expect totals(tab)[4] == "199.4" and tab.texts(css(".total .winning")) == ["196.6"]
  expect tab.count(css(".track .ink-5")) == 0
  tab.click("Undo")
  expect tab.value("Shares of blend E") == "2" and standings(tab)[4] == "Best stand-in"
}

test "a blend goes with either of its lots, and one Undo brings both back" {
  tab = open_with_blend(1, 2, 5)
  before = column_names(tab)
  tab.click("Remove lot B")
  expect column_names(tab) == ["Wren’s Early", "Old Friar", "Morning Star"]
  expect tab.has_text(css(".toasts"), "Removed North Beacon and its blend.")
  tab.click("Undo")
  expect column_names(tab) == before and standings(tab)[4] == "Best stand-in"

  tab.click("Remove lot C")
  expect tab.texts(css(".winning .kicker")) == ["Blend D"] and totals(tab)[3] == "213.2"
  expect tab.texts(css(".ink-4 .figure")) == ["1.93 kg", "$67.55", "10 covered"]
}

test "however a blend of the last lot is moved or removed, Undo brings it back" {
  tab = open_with_blend(2, 4, 1)
  before = column_names(tab)
  (button, left) =
    each(("Remove blend E", 4), ("Remove lot A", 4), ("Remove lot D", 3), ("Clear the bench", 0))
  tab.click(button)
  expect column_names(tab).size == left
    and column_names(tab).has(before[4]) == (button == "Remove lot A")
  tab.click("Undo")
  expect column_names(tab) == before
}

test "the example comes back without her blends" {
  tab = open_with_blend(1, 2, 5)
  tab.click("Clear the bench")
  expect tab.has_text(css(".toasts"), "Removed every lot and blend.")
  tab.click("Bring back the example")
  expect totals(tab) == ["196.6", "189.3", "184.4", "201.2"]
}
