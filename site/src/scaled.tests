import test_tabs { css, open_tab }
import ./acting { enter }
import ./opening { desktop, open_on }
import ./reading { beneath_total, headline, totals }

with test_tabs

test "each lot is shown at the amount that the recipe would need" {
  tab = open_tab("/")
  expect tab.texts(css(".amounts .figure")) == ["2.7 kg", "1.5 kg", "4.8 kg", "2.16 kg"]
  expect tab.texts(css(".amounts .ink-2 small")) == ["2.4 kg × 9 ÷ 14.4"]
  expect tab.texts(css(".costs .figure")) == ["$72.00", "$91.80", "$54.00", "$100.80", "$66.96"]
  expect tab.texts(css(".costs small"))
    == ["$19.80 more", "$18.00 less", "$28.80 more", "$5.04 less"]
  expect tab.texts(css(".per-batch"))[..2]
    == ["2.4 kg a batch, for $72.00", "2.7 kg a batch, for $91.80"]
}

test "the batches covered are counted, and drawn as casks" {
  tab = open_tab("/")
  expect tab.texts(css(".batches .figure")) == ["4 covered", "6 covered", "10 covered", "0 covered"]
  expect [1, 2, 3, 4].map(ink => tab.count(css(".ink-{ink} .casks .full"))) == [4, 6, 8, 0]

  enter(tab, "Batches wanted", "6")
  expect tab.texts(css(".batches .column small")) == ["2 too few", "enough", "enough", "6 too few"]
  expect tab.count(css(".ink-1 .casks svg")) == 6
  expect beneath_total(tab, 1, ".working")[5] == "6.6 × 3"
}

test "a larger recipe can leave every lot short" {
  tab = open_tab("/")
  expect tab.is_visible("Try it")
  enter(tab, "Amount of the original in one batch", "30")
  expect tab.texts(css(".amounts .figure")) == ["33.75 kg", "18.75 kg", "60 kg", "27 kg"]
  expect headline(tab) == "No lot can cover one batch."
  expect tab.count(css("th.short")) == 4 and not tab.is_visible("Try it")
}

test "casks are drawn for 24 batches, but not for 25" {
  tab = open_on(desktop)
  enter(tab, "Batches wanted", "24")
  expect totals(tab) == ["186.4", "174.3", "166.7", "201.2"]
  expect [1, 2, 3, 4].map(ink => tab.count(css(".ink-{ink} .casks svg"))) == [24, 24, 24, 24]
  expect [1, 2, 3, 4].map(ink => tab.count(css(".ink-{ink} .casks .full"))) == [4, 6, 10, 0]

  enter(tab, "Batches wanted", "25")
  expect totals(tab) == ["186.4", "174.0", "166.4", "201.2"] and tab.count(css(".casks")) == 0
  expect tab.texts(css(".batches .column small"))
    == ["21 too few", "19 too few", "15 too few", "25 too few"]
}
