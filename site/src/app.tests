import test_tabs { css, open_tab }
import ./reading { beneath_total, enter }

with test_tabs

test "cost is marked as the note at the foot says" {
  tab = open_tab("/")
  expect tab.has_text(css(".method"), "half the cost earns 7.5, and double earns 2.5")
  enter(tab, "Price of lot B", "24")
  enter(tab, "Price of lot C", "30")
  expect beneath_total(tab, 2, ".working")[4] == "7.5 × 4"
  expect beneath_total(tab, 3, ".working")[4] == "2.5 × 4"
}

test "random clicking and typing never breaks the page" {
  set_time_limit(120s)
  tab = open_tab("/")
  tab.run_random_steps(60)
}
