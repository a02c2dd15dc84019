import test_tabs { css, open_tab }
import ./acting { enter }
import ./reading { headline, standings }

with test_tabs

test "a short lot joins the running with the gram that completes a batch" {
  tab = open_tab("/")
  enter(tab, "Stock of lot D", "2.159")
  expect standings(tab)[3] == "Can’t cover one batch: its 2.159 kg is 0.001 kg short"
  enter(tab, "Stock of lot D", "2.160")
  expect headline(tab) == "Morning Star is the best stand-in."
}

test "a lot's alpha acid and price change its amount and its cost" {
  tab = open_tab("/")
  enter(tab, "Alpha acid of lot C", "6")
  enter(tab, "Price of lot C", "12.5")
  expect tab.texts(css(".ink-3 .figure")) == ["3.6 kg", "$45.00", "13 covered"]
}

test "the original's alpha acid and price change what the lots are judged against" {
  tab = open_tab("/")
  enter(tab, "Alpha acid of the original", "4.5")
  enter(tab, "Price of the original", "21")
  expect tab.texts(css(".costs .figure")) == ["$50.40", "$45.90", "$27.00", "$50.40", "$33.48"]
  expect tab.is_visible("the same as usual")
}

test "a new name is used throughout" {
  tab = open_tab("/")
  enter(tab, "Name of lot A", "Goldfinch")
  enter(tab, "Name of the original", "Old Faithful")
  expect tab.texts(css(".hop-name"))[..2] == ["Old Faithful", "Goldfinch"]
  expect headline(tab) == "Goldfinch is the best stand-in."
}
