import test_tabs { css, open_tab, role }
import ./acting { enter }
import ./opening { desktop, open_on }
import ./reading { beneath_total, headline, standings, totals }

with test_tabs

test "a short lot joins the running with the gram that completes a batch" {
  tab = open_tab("/")
  enter(tab, "Stock of lot D", "2.159")
  expect standings(tab)[3] == "Can’t cover one batch: its 2.159 kg is 0.001 kg short"
  enter(tab, "Stock of lot D", "2.160")
  expect headline(tab) == "Morning Star is the best stand-in."
}

test "a lot's alpha acid and price change its amount and its cost" {
  tab = open_tab("/")
  enter(tab, "Alpha acid of lot C", "6")
  enter(tab, "Price of lot C", "12.5")
  expect tab.texts(css(".ink-3 .figure")) == ["3.6 kg", "$45.00", "13 covered"]
}

test "the original's alpha acid and price change what the lots are judged against" {
  tab = open_tab("/")
  enter(tab, "Alpha acid of the original", "4.5")
  enter(tab, "Price of the original", "21")
  expect tab.texts(css(".costs .figure")) == ["$50.40", "$45.90", "$27.00", "$50.40", "$33.48"]
  expect tab.is_visible("the same as usual")
}

test "a new name is used throughout" {
  tab = open_tab("/")
  enter(tab, "Name of lot A", "Goldfinch")
  enter(tab, "Name of the original", "Old Faithful")
  expect tab.texts(css(".hop-name"))[..2] == ["Old Faithful", "Goldfinch"]
  expect headline(tab) == "Goldfinch is the best stand-in."
}

test "a lot may be a gift, but the original has to have a price" {
  tab = open_on(desktop)
  enter(tab, "Price of lot C", "0")
  expect tab.texts(css(".costs .ink-3 :is(.figure, small)")) == ["$0.00", "$72.00 less"]
  expect beneath_total(tab, 3, ".working")[4] == "10.0 × 4"
  expect totals(tab) == ["196.6", "189.3", "210.0", "201.2"]
  expect standings(tab)[2] == "Best stand-in"

  enter(tab, "Price of the original", "0")
  expect tab.value("Price of the original") == "30.00"
  expect totals(tab) == ["196.6", "189.3", "210.0", "201.2"]
  expect tab.texts(role(:alert)) == [
    "“0” wasn’t kept as Larkhill Gold’s price. Write a price from 0.01 to 10000, with up to 2 digits after a point.",
  ]
}

test "figures may be typed with their units, and are written back plainly" {
  tab = open_on(desktop)
  fields = ["Alpha acid of lot A", "Price of lot A", "Stock of lot A"]
  for at, typed in ["8,5 %", "$32", "20.500kg"] { enter(tab, fields[at], typed) }
  expect fields.map(field => tab.value(field)) == ["8.5", "32.00", "20.5"]
  expect tab.texts(css(".ink-1 .per-batch")) == ["2.542 kg a batch, for $81.34"]
  expect totals(tab)[0] == "213.6" and standings(tab)[0] == "Best stand-in"
  expect tab.count(css(".warnings, .advice, .caveat")) == 0
}
