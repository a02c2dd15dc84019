import json
import test_tabs { BrowserTab, css, open_tab }
import ./acting { describe_tinker, enter }
import ./bench { Bench }
import ./example { example_bench, morning_star }
import ./hops { Kilos, Lot }
import ./opening { desktop, open_the_leaders_on, open_with_blend, put_on_the_page }
import ./reading { column_names, headline, letters, totals }

with test_tabs

test "the form opens on the best blend, and adds it once" {
  tab = open_tab("/")
  tab.click("Add a blend")
  expect forecast(tab) == [
    "213.2",
    "50% Wren’s Early with 50% North Beacon",
    "Covers 10 batches",
    "196.6",
    "Wren’s Early",
  ]
  tab.double_click("Add to the bench")
  expect totals(tab) == ["196.6", "189.3", "184.4", "201.2", "213.2"]
  tab.click("Undo")
  expect totals(tab).size == 4
}

test "the form follows her choice, and changes nothing until she confirms" {
  tab = open_tab("/")
  tab.click("Add a blend")
  tab.type("First lot", "D. Morning Star")
  tab.type("Second lot", "A. Wren’s Early")
  tab.type("Shares", "90% and 10%")
  expect forecast(tab)[2] == "Can’t cover one batch: Morning Star is 0.184 kg short"
  tab.type("Shares", "80% and 20%")
  expect forecast(tab)[..3] == ["201.2", "20% Wren’s Early with 80% Morning Star", "Covers 1 batch"]
  expect tab.stored(:local, "stand-in-hop") is none

  if each(true, false) {
    tab.click("Add to the bench")
    expect headline(tab) == "20% Wren’s Early with 80% Morning Star is the best stand-in."
  } else {
    tab.click("Cancel")
    tab.click("Add a blend")
    expect forecast(tab)[0] == "213.2" and tab.stored(:local, "stand-in-hop") is none
  }
}

test "the best blend follows the stocks, and a blend can't be chosen as a lot" {
  tab = open_with_blend(1, 2, 5)
  enter(tab, "Stock of lot B", "0.5")
  tab.click("Add a blend")
  expect forecast(tab)[..3]
    == ["202.4", "90% Wren’s Early with 10% Morning Star", "Covers 5 batches"]
  expect tab.count(css("[aria-label='First lot']:has(option:nth-child(4):last-child)")) == 1
}

test "a blend needs two lots, and they have to be different" {
  tab = open_tab("/")
  tab.click("Add a blend")
  tab.type("Second lot", "A. Wren’s Early")
  expect tab.is_visible("Choose two different lots.") and tab.is_disabled("Add to the bench")
  tab.click("Cancel")

  put_on_the_page(tab, twins(["Ash"][..each(0, 1)], 5))
  tab.click("Add a blend")
  expect tab.is_visible("A blend needs two lots on the bench.")
}

test "lots that are all short can make a blend that wins" {
  tab = open_tab("/")
  put_on_the_page(tab, twins(["Ash", "Birch", "Cedar"], 1.5))
  expect headline(tab) == "No lot can cover one batch."
  tab.click("Add a blend")
  expect forecast(tab)
    == ["203.6", "60% Ash with 40% Birch", "Covers 1 batch", "No lot covers a batch by itself"]
  tab.click("Add to the bench")
  expect tab.texts(css(".amounts .part")) == ["Ash 1.44 kg", "Birch 0.96 kg"]
  expect tab.texts(css(".costs .ink-4 .figure")) == ["$72.00"]
  expect tab.texts(css(".total .winning")) == ["203.6"]
  expect tab.has_text(css(".sentence"), "No change of priorities would give a different winner")

  for lot in ["A", "B", "C"] { enter(tab, "Stock of lot {lot}", "1") }
  expect headline(tab) == "No lot or blend here can cover one batch."
  tab.click("Add a blend")
  expect tab.is_visible("No blend covers a batch, but you may still choose one.")
  tab.click("Add to the bench")
  expect column_names(tab)[3..] == ["60% Ash with 40% Birch", "50% Ash with 50% Birch"]
}

test "a lot that another tab removes isn't blended, even if this tab was frozen" {
  tab = open_tab("/")
  tab.click("Add a blend")
  var theirs = example_bench()
  theirs.remove_lot(2)
  is_heard = each(true, false)
  tab.store(:local, "stand-in-hop", json.encode(theirs), is_heard: is_heard)
  if not is_heard { tab.click("Add to the bench") }
  expect tab.has_text(css(".forecast"), "has been removed") and tab.is_disabled("Add to the bench")

  tab.type("Second lot", "B. Old Friar")
  tab.click("Add to the bench")
  expect column_names(tab)[3..] == ["50% Wren’s Early with 50% Old Friar"]
}

test "the open form copes with another tab clearing the bench" {
  (tab, other) = (open_tab("/"), open_tab("/"))
  tab.click("Add a blend")
  other.click("Clear the bench")
  expect tab.is_visible("A blend needs two lots on the bench.")
  other.click("Bring back the example")
  expect forecast(tab)[0] == "213.2"
}

test "a phone turns to what was added, though a new lot stands before the blends" {
  tab = open_tab("/")
  tab.resize(390, 800)
  for control in ["Add a blend", "Add to the bench"] { tab.click(control) }
  expect column_names(tab) == ["50% Wren’s Early with 50% North Beacon"]

  tab.click("Add a lot")
  describe_tinker(tab)
  tab.click("Add to the bench")
  expect column_names(tab) == ["Tinker"]
  expect tab.texts(css(".thumb-index .column-name"))[4..] == ["E Tinker", "F 50% A, 50% B"]
}

test "the form opens afresh, and closing either form leaves the switch and the columns alone" {
  tab = open_the_leaders_on(desktop)
  for control in ["Citrus of lot D: 3", "Add a blend"] { tab.click(control) }
  at_first = forecast(tab)
  expect at_first[..2] == ["213.2", "50% Wren’s Early with 50% North Beacon"]
  expect at_first[3..] == ["196.6", "Wren’s Early"]
  tab.type("Shares", "90% and 10%")
  expect forecast(tab)[0] == "200.6" and forecast(tab)[2] == "Covers 5 batches"

  tab.press("escape")
  tab.click("Add a blend")
  expect forecast(tab) == at_first
  for control in ["Cancel", "Add a lot", "Cancel"] { tab.click(control) }
  expect tab.is_checked("Leaders only") and letters(tab) == "DEFA"
}

fn forecast(tab: BrowserTab) -> List<Text> {
  tab.texts(css(".forecast :is(b, small, p:not(.kicker))"))
}

// Each lot has the original's alpha acid, price and scores.
fn twins(called: [Str], stock: Kilos) -> Bench {
  var given = Bench { ..example_bench(), lots: Map() }
  for name in called {
    given.add_lot(Lot { ..morning_star, name, alpha: 9, price: 30, stock })
  }

  given
}
