import test_tabs { css, open_tab }
import ./acting { describe_tinker }
import ./reading { column_names, headline, scores, totals }

with test_tabs

test "a new lot is added once, and judged with the rest" {
  tab = open_tab("/")
  tab.click("Add a lot")
  describe_tinker(tab)
  tab.double_click("Add to the bench")
  expect totals(tab) == ["196.6", "189.3", "184.4", "201.2", "218.0"]
  expect scores(tab, "lot E") == [4, 2, 3, 0]
  expect headline(tab) == "Tinker is the best stand-in."

  tab.click("Add a lot")
  expect tab.value("Name") == "" and tab.count(css(".advice")) == 0
}

test "a half-filled form says what's missing, and adds nothing" {
  tab = open_tab("/")
  tab.click("Add a lot")
  tab.type("Name", "Tinker")
  tab.type("Alpha acid", "108")
  tab.type("Price", "36")
  for score in ["Citrus: 4", "Pine: 2", "Earthiness: 0"] { tab.click(score) }

  tab.click("Add to the bench")
  expect tab.texts(css(".advice"))
    == [entries.alpha.advice, entries.stock.advice, "Pick a score for fruit."]
  tab.click("Cancel")
  expect column_names(tab).size == 4
}

test "Escape keeps what was typed, and Cancel clears it" {
  tab = open_tab("/")
  tab.click("Add a lot")
  describe_tinker(tab)
  tab.press("escape")
  tab.click("Add a lot")
  expect tab.value("Name") == "Tinker" and tab.is_checked("Citrus: 4")

  tab.click("Cancel")
  tab.click("Add a lot")
  expect tab.value("Name") == "" and not tab.is_checked("Citrus: 4")
}

test "a double click on Add doesn't go through to a score beneath the form" {
  tab = open_tab("/")
  tab.resize(1280, 1140)
  tab.click("Add a lot")
  describe_tinker(tab)

  // The form is centered, so the window's height can bring its button over a score.
  score = tab.bounding_box(css("[aria-label='Pine of lot B: 2']"))
  offset = (score.y - tab.bounding_box("Add to the bench").y).to_int_clamped(-200, 200)
  tab.resize(1280, 1140 + 2 * offset)
  button = tab.bounding_box("Add to the bench")
  expect button.overlaps(score)

  tab.point_at("Add to the bench", score.x + 12.0 - button.x, 12.0)
  tab.double_click("Add to the bench")
  expect totals(tab) == ["196.6", "189.3", "184.4", "201.2", "218.0"]
}

test "a half-filled form outlasts a reload" {
  tab = open_tab("/")
  tab.click("Add a lot")
  describe_tinker(tab)
  tab.reload()
  tab.click("Add a lot")
  expect tab.value("Name") == "Tinker" and tab.is_checked("Citrus: 4")

  tab.click("Add to the bench")
  tab.reload()
  expect totals(tab) == ["196.6", "189.3", "184.4", "201.2", "218.0"]
  tab.click("Add a lot")
  expect tab.value("Name") == ""
}

test "a half-filled form that an earlier version saved still opens" {
  tab = open_tab("/")
  text = `{"name":"Tinker","alpha":"10.8","price":"","stock":"","scores":[["pine",2]]}`
  tab.store(:local, "new-lot", text)
  tab.reload()
  tab.click("Add a lot")
  expect tab.value("Name") == "Tinker" and tab.value("Alpha acid") == "10.8"
  expect tab.is_checked("Pine: 2")
}
