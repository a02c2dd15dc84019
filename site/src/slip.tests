import test_tabs { css, open_tab }
import ./acting { enter }
import ./reading { headline, totals }

with test_tabs

test "the sentence follows the sliders, and doing what it says changes the winner" {
  tab = open_tab("/")
  expect headline(tab) == "Wren’s Early is the best stand-in."
  expect tab.texts(css(".sentence")) == [
    "The smallest change that gives a different winner is 2 notches: lower the pine weight from 4 to 2, and North Beacon wins.",
  ]

  tab.type("Pine weight", "3")
  expect headline(tab) == "Wren’s Early is the best stand-in."
  expect tab.has_text(
    css(".sentence"),
    "is 1 notch: lower the pine weight from 3 to 2, and North Beacon",
  )

  tab.type("Pine weight", "2")
  expect headline(tab) == "North Beacon is the best stand-in."
}

test "Try it makes the change, and only once for a double click" {
  tab = open_tab("/")
  tab.double_click("Try it")
  expect tab.value("Pine weight") == "2"
  expect totals(tab) == ["176.6", "177.3", "164.4", "181.2"]
}

test "Try it works from the keyboard" {
  tab = open_tab("/")
  tab.press_in("Try it", "enter")
  expect headline(tab) == "North Beacon is the best stand-in."
}

test "the slip says when the winner runs out early, and only then" {
  tab = open_tab("/")
  expect tab.texts(css(".caveat")) == ["It covers 4 of the 8 batches wanted."]
  enter(tab, "Batches wanted", "5")
  expect tab.texts(css(".caveat")) == ["It covers 4 of the 5 batches wanted."]
  enter(tab, "Batches wanted", "4")
  expect tab.count(css(".caveat")) == 0
}
