import test_tabs { css, open_tab }
import ./reading { describe_tinker, headline, lot_names, scores, totals }

with test_tabs

test "a new lot is added once, and judged with the rest" {
  tab = open_tab("/")
  tab.click("Add a lot")
  describe_tinker(tab)
  tab.double_click("Add to the bench")
  expect totals(tab) == ["196.6", "189.3", "184.4", "201.2", "218.0"]
  expect scores(tab, "lot E") == [4, 2, 3, 0]
  expect headline(tab) == "Tinker is the best stand-in."

  tab.click("Add a lot")
  expect tab.value("Name") == "" and tab.count(css(".advice")) == 0
}

test "a half-filled form says what's missing, and adds nothing" {
  tab = open_tab("/")
  tab.click("Add a lot")
  tab.type("Name", "Tinker")
  tab.type("Alpha acid", "108")
  tab.type("Price", "36")
  for score in ["Citrus: 4", "Pine: 2", "Earthiness: 0"] { tab.click(score) }

  tab.click("Add to the bench")
  expect tab.texts(css(".advice"))
    == [entries.alpha.advice, entries.stock.advice, "Pick a score for fruit."]
  tab.click("Cancel")
  expect lot_names(tab).size == 4
}

test "Escape keeps what was typed, and Cancel clears it" {
  tab = open_tab("/")
  tab.click("Add a lot")
  describe_tinker(tab)
  tab.press("escape")
  tab.click("Add a lot")
  expect tab.value("Name") == "Tinker" and tab.is_checked("Citrus: 4")

  tab.click("Cancel")
  tab.click("Add a lot")
  expect tab.value("Name") == "" and not tab.is_checked("Citrus: 4")
}
