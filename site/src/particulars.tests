import test_tabs { css, open_tab }
import ./acting { enter }
import ./reading { headline, standings, totals }

with test_tabs

test "a short lot joins the running with the gram that completes a batch" {
  tab = open_tab("/")
  enter(tab, "Stock of lot D", "2.159")
  expect standings(tab)[3] == "Can’t cover one batch: its 2.159 kg is 0.001 kg short"
  enter(tab, "Stock of lot D", "2.160")
  expect headline(tab) == "Morning Star is the best stand-in."
}

test "a lot's alpha acid and price change its amount and its cost" {
  tab = open_tab("/")
  enter(tab, "Alpha acid of lot C", "6")
  enter(tab, "Price of lot C", "12.5")
  expect tab.texts(css(".ink-3 .figure")) == ["3.6 kg", "$45.00", "13 covered"]
}

test "the original's alpha acid and price change what the lots are judged against" {
  tab = open_tab("/")
  enter(tab, "Alpha acid of the original", "4.5")
  enter(tab, "Price of the original", "21")
  expect tab.texts(css(".costs .figure")) == ["$50.40", "$45.90", "$27.00", "$50.40", "$33.48"]
  expect tab.is_visible("the same as usual")
}

test "a new name is used throughout" {
  tab = open_tab("/")
  enter(tab, "Name of lot A", "Goldfinch")
  enter(tab, "Name of the original", "Old Faithful")
  expect tab.texts(css(".hop-name"))[..2] == ["Old Faithful", "Goldfinch"]
  expect headline(tab) == "Goldfinch is the best stand-in."
}

test "an entry that makes no sense is refused with the reason, and changes nothing" {
  tab = open_tab("/")
  for (field, text, reason) in [
    ("Alpha acid of lot A", "0", "“0” wasn’t kept. Write a percentage from 0.1 to 100"),
    ("Stock of lot A", "-3", "“-3” wasn’t kept. Write an amount from 0 to 100000"),
    ("Price of the original", "0", "Write a price from 0.01"),
    ("Batches wanted", "0", "Write a whole number from 1 to 999"),
    ("Price of lot A", "cheap", "“cheap” wasn’t kept. Write a price"),
    ("Price of lot B", "", "Write a price from 0 to"),
    ("Name of lot A", " ", "Give the hop a name"),
  ] {
    tab.reload()
    before = tab.value(field)
    tab.type(field, text)
    tab.press("tab")
    expect tab.has_text(css("body"), reason)
    expect tab.value(field) == before
    expect totals(tab) == ["196.6", "189.3", "184.4", "201.2"]
  }
}

test "the advice goes once the entry is put right" {
  tab = open_tab("/")
  enter(tab, "Stock of lot A", "lots")
  expect tab.count(css(".advice")) == 1
  enter(tab, "Stock of lot A", "30 kg")
  expect tab.count(css(".advice")) == 0 and tab.value("Stock of lot A") == "30"
}

test "the advice goes on returning to the field, for someone who keeps the old figure" {
  tab = open_tab("/")
  enter(tab, "Stock of lot A", "lots")
  tab.press("tab")
  expect tab.count(css(".advice")) == 1
  tab.focus("Stock of lot A")
  expect tab.count(css(".advice")) == 0 and tab.value("Stock of lot A") == "12"
}

test "a figure that's in range, but too exact, is refused with that reason" {
  tab = open_tab("/")
  enter(tab, "Price of lot A", "33.069")
  expect tab.has_text(css(".advice"), "up to 2 digits after a point")
}
