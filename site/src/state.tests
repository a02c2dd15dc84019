// Saving, Undo and Redo, and two tabs on one bench.
import json
import test_tabs { BrowserTab, css, open_tab, role, wait }
import ./acting { describe_tinker, drag_slider, enter, point_at_notch }
import ./example { old_friar }
import ./opening { desktop, open_on, open_with_blend, put_on_the_page }
import ./reading { column_names, saved_bench, scores, totals }

with test_tabs

test "weights, scores and figures outlast a reload" {
  tab = open_tab("/")
  tab.type("Cost weight", "9")
  tab.click("Pine of lot B: 1")
  enter(tab, "Stock of lot D", "7.125")
  tab.reload()
  expect tab.value("Cost weight") == "9" and tab.value("Stock of lot D") == "7.125"
  expect scores(tab, "lot B") == [5, 1, 2, 2]
}

test "the browser asks before a reload exactly when that would lose something" {
  set_time_limit(120s)
  tab = open_tab("/")
  tab.set_storage_full(each(false, true))
  field = each("Name of the original", "Stock of lot D", "Cost weight", "Alpha acid")
  is_in_form = field == "Alpha acid"
  if is_in_form { tab.click("Add a lot") }
  tab.type(field, "7")
  if each(false, true) { tab.press("tab") }

  tab.reload()
  if is_in_form { tab.click("Add a lot") }
  expect tab.browser_messages().is_empty() == (tab.value(field) == "7")
}

test "a weight moved in one tab keeps a score given in another" {
  (first, second) = (open_tab("/"), open_tab("/"))
  first.click("Pine of lot B: 1")
  second.type("Cost weight", "9")
  expect scores(second, "lot B") == [5, 1, 2, 2]
  expect first.value("Cost weight") == "9" and totals(first) == totals(second)
}

test "a save that breaks the limits isn't used, and the page says so" {
  tab = open_tab("/")
  tab.type("Cost weight", "9")
  text = tab.stored(:local, "stand-in-hop") else panic("nothing was saved")
  tab.store(:local, "stand-in-hop", text.replace("14.4", "0.0"))
  tab.reload()
  expect tab.has_text(css(".alert"), "couldn’t be read")
  expect tab.value("Alpha acid of lot B") == "14.4"
}

test "a bench that was saved before there were blends opens unchanged" {
  tab = open_tab("/")
  text = `{"original":{"name":"Her Own","alpha":9.00,"price":30.00,"dose":2.400,`
    + `"batches_wanted":8,"aroma":{"citrus":4,"pine":2,"fruit":3,"earth":2}},`
    + `"lots":[[3,{"name":"Old Friar","alpha":4.50,"price":21.00,"stock":50.000,`
    + `"aroma":{"citrus":2,"pine":2,"fruit":3,"earth":4}}]],`
    + `"weights":{"citrus":7,"pine":4,"fruit":4,"earth":3,"cost":4,"supply":3}}`
  tab.store(:local, "stand-in-hop", text)
  tab.reload()
  expect tab.texts(css(".hop-name")) == ["Her Own", "Old Friar"] and totals(tab) == ["184.4"]
  expect tab.stored(:local, "stand-in-hop") == text
}

test "the comparison still works when nothing can be saved" {
  tab = open_tab("/")
  tab.set_storage_full(true)
  tab.type("Supply weight", "10")
  expect totals(tab) == ["231.6", "241.8", "254.4", "201.2"]
  expect tab.has_text(css("#notices"), "save")
}

test "Undo and Redo go through the changes one at a time" {
  tab = open_tab("/")
  tab.click("Try it")
  tab.click("Pine of lot B: 1")
  tab.click("Undo")
  expect scores(tab, "lot B") == [5, 4, 2, 2] and tab.value("Pine weight") == "2"
  tab.click("Undo")
  expect tab.value("Pine weight") == "4" and tab.is_disabled("Undo")
  tab.click("Redo")
  tab.reload()
  expect scores(tab, "lot B") == [5, 4, 2, 2] and tab.value("Pine weight") == "2"
}

test "the totals follow a slider as it's dragged, and each drag is one step to undo" {
  tab = open_on(desktop)
  tab.type("Cost weight", "1")
  point_at_notch(tab, "Cost weight", 1)
  tab.pointer_down()
  for notch in [6, 9] { point_at_notch(tab, "Cost weight", notch) }
  expect totals(tab) == ["216.1", "220.3", "202.4", "227.7"]

  tab.pointer_up()
  tab.click("Undo")
  expect tab.value("Cost weight") == "1"
}

test "a drag that ends where it began leaves nothing to undo" {
  tab = open_on(desktop)
  tab.click("Remove lot A")
  drag_slider(tab, "Cost weight", [4, 8, 4])
  tab.click("Undo")
  expect column_names(tab).size == 4
}

test "by any path, a drag is one step to undo if it moved the weight, and otherwise none" {
  set_time_limit(120s)
  tab = open_on(desktop)
  for path in 0..27 {
    last = 3 + path % 3
    drag_slider(tab, "Cost weight", [3 + path / 9, 3 + path / 3 % 3, last])
    expect tab.value("Cost weight") == "{last}"
    if last != 4 { tab.click("Undo") }
    expect tab.value("Cost weight") == "4" and tab.is_disabled(role(:button, "Undo"))
  }
}

test "Undo never erases another tab's work" {
  (first, second) = (open_tab("/"), open_tab("/"))
  first.click("Try it")
  expect first.is_enabled("Undo")
  second.click("Pine of lot B: 1")
  expect first.is_disabled("Undo")
}

test "Undo doesn't erase a lot that was added while this tab was frozen" {
  tab = open_tab("/")
  tab.click("Try it")
  theirs = add_a_lot_unheard(tab)
  tab.click("Undo")
  expect saved_bench(tab) == theirs and totals(tab).size == 5
}

test "whatever is done in a tab that was frozen, Undo leads back to the other tab's bench" {
  set_time_limit(120s)
  tab = open_tab("/")
  for control in ["Try it", "Fruit of lot A: 0", "Undo"] { tab.click(control) }

  theirs = add_a_lot_unheard(tab)
  match each(0..4) {
    0 => tab.click(each("Undo", "Redo", "Try it", "Remove lot B", "Clear the bench"))
    1 => tab.click(each("Pine of lot B: 1", "Pine of the original: 5"))
    2 => tab.type("Cost weight", "9")
    else => enter(tab, "Stock of lot D", "7")
  }

  while tab.is_enabled(role(:button, "Undo")) { tab.press_in(role(:button, "Undo"), "enter") }

  expect totals(tab).size == 5 and saved_bench(tab) == theirs
}

test "removing a lot in a tab that was frozen doesn't remove the one that took its place" {
  (tab, other) = (open_tab("/"), open_tab("/", browser: "unheard"))
  for control in ["Remove lot D", "Add a lot"] { other.click(control) }

  describe_tinker(other)
  other.click("Add to the bench")
  tab.store(:local, "stand-in-hop", other.stored(:local, "stand-in-hop"), is_heard: false)
  tab.click("Remove lot D")
  expect column_names(tab) == ["Wren’s Early", "North Beacon", "Old Friar", "Tinker"]
}

test "two tabs share a blend, and each other's changes to it" {
  (first, second) = (open_with_blend(1, 2, 5), open_tab("/"))
  first.type("Shares of blend E", "30% and 70%")
  enter(second, "Name of lot A", "Goldfinch")
  expect column_names(first)[4] == "30% Goldfinch with 70% North Beacon"
  expect second.value("Shares of blend E") == "3"
  second.click("Remove blend E")
  expect column_names(first).size == 4
}

test "removing a lot in a tab that was frozen counts the blends that it hadn't heard of" {
  tab = open_with_blend(1, 2, 5)
  var theirs = saved_bench(tab)
  theirs.add_blend(Pairing { first: 2, second: 3, share: 5 })
  tab.store(:local, "stand-in-hop", json.encode(theirs), is_heard: false)
  tab.click("Remove lot B")
  expect tab.has_text(css(".toasts"), "and its 2 blends") and column_names(tab).size == 3
}

test "however a lot leaves the bench, its id isn't given to another" {
  set_time_limit(120s)
  tab = open_tab("/")
  var used = Set.of(example_bench().lots.keys())
  for control in ["Remove lot D", "Undo", "Remove lot D", "Clear the bench", "Clear the bench"] {
    tab.click(role(:button, control))
    wait(10s)
    tab.click("Add a lot")
    describe_tinker(tab)
    tab.click("Add to the bench")
    id = saved_bench(tab).lots.keys().last() else panic("no lot was added")
    expect not used.has(id)
    used.add(id)
  }
}

test "Undo and Redo still work when nothing can be saved" {
  tab = open_tab("/")
  tab.click("Try it")
  tab.set_storage_full(true)
  tab.click("Pine of lot B: 1")
  tab.type("Cost weight", "9")
  for control in ["Undo", "Undo", "Redo"] { tab.press_in(role(:button, control), "enter") }

  expect scores(tab, "lot B") == [5, 1, 2, 2] and tab.value("Cost weight") == "4"
}

test "Try it and the sliders change nothing that's saved but the weights" {
  tab = open_tab("/")
  var expected = example_bench()
  expected.original.name = "Her Own"
  expected.remove_lot(4)
  expected.add_blend(Pairing { first: 2, second: 3, share: 1 })
  put_on_the_page(tab, expected)
  tab.click("Try it")
  expected.weights.pine = 2
  expect tab.stored(:local, "stand-in-hop") == json.encode(expected)

  for at, criterion in Criterion.all {
    notch = [0, 9, 1, 10, 7, 5][at]
    tab.type("{criterion.label} weight", "{notch}")
    expected.weights = expected.weights.moved(criterion, notch)
    expect tab.stored(:local, "stand-in-hop") == json.encode(expected)
  }
}

test "an entry that changes nothing, or is refused, is no step to undo and leaves Redo on offer" {
  tab = open_on(desktop)
  for control in ["Try it", "Undo"] { tab.click(control) }
  for typed in ["$34", "dear"] {
    enter(tab, "Price of lot A", typed)
    expect tab.is_disabled(role(:button, "Undo")) and tab.is_enabled(role(:button, "Redo"))
  }

  tab.click("Redo")
  expect totals(tab) == ["176.6", "177.3", "164.4", "181.2"]
  expect tab.has_text(role(:alert), "“dear” wasn’t kept as Wren’s Early’s price.")
}

// A tab that the browser has frozen isn't told what another saves.
fn add_a_lot_unheard(tab: BrowserTab) -> Bench {
  var theirs = saved_bench(tab)
  theirs.add_lot(Lot { ..old_friar, name: "Latecomer" })
  tab.store(:local, "stand-in-hop", json.encode(theirs), is_heard: false)
  theirs
}
