import test_tabs { css, open_tab }
import ./marks { Criterion }
import ./reading { headline, scores, totals }

with test_tabs

test "the scores are shown, and each is compared with the original's" {
  tab = open_tab("/")
  expect scores(tab, "the original") == [4, 2, 3, 2]
  expect scores(tab, "lot B") == [5, 4, 2, 2]
  expect tab.texts(css(".sniffed .ink-2 small"))
    == ["1 too much", "2 too much", "1 too little", "a match"]
  expect tab.texts(css(".sniffed .ink-2 .usual")) == ["4", "2", "3", "2"]
}

test "too much citrus costs as much as too little" {
  tab = open_tab("/")
  tab.click("Citrus of lot A: 5")
  expect totals(tab) == ["182.6", "189.3", "184.4", "201.2"]
  tab.click("Citrus of lot A: 3")
  expect totals(tab) == ["182.6", "189.3", "184.4", "201.2"]
  expect scores(tab, "lot A") == [3, 2, 4, 1]
}

test "rescoring the original marks every lot again" {
  tab = open_tab("/")
  tab.click("Earthiness of the original: 4")
  expect totals(tab) == ["184.6", "177.3", "196.4", "189.2"]
  expect headline(tab) == "Old Friar is the best stand-in."
}

test "changing the weights leaves her scores untouched" {
  tab = open_tab("/")
  tab.click("Fruit of lot C: 0")
  tab.click("Try it")
  for criterion in Criterion.all { tab.type("{criterion.label} weight", "1") }

  expect scores(tab, "the original") == [4, 2, 3, 2]
  expect scores(tab, "lot A") == [4, 2, 4, 1]
  expect scores(tab, "lot C") == [2, 2, 0, 4]
}

test "the arrow keys move a score, and keep the focus on it" {
  tab = open_tab("/")
  tab.click("Pine of lot B: 1")
  for _ in 0..2 { tab.press("right") }
  expect tab.is_checked("Pine of lot B: 3") and tab.is_focused("Pine of lot B: 3")
}
