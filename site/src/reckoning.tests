import test_tabs { css, open_tab }
import ./acting { enter }
import ./marks { Points }
import ./reading { beneath_total, standings, totals }

with test_tabs

test "the first visit shows the example's totals, and the lines that make them" {
  tab = open_tab("/")
  expect totals(tab) == ["196.6", "189.3", "184.4", "201.2"]
  expect tab.is_visible("out of a possible 250")
  expect beneath_total(tab, 2, ".working")
    == ["8.0 × 7", "6.0 × 4", "8.0 × 4", "10.0 × 3", "6.2 × 4", "7.5 × 3"]
  expect beneath_total(tab, 2, ".points") == ["56.0", "24.0", "32.0", "30.0", "24.8", "22.5"]
}

test "a lot that can't cover a batch says why, and doesn't win with the highest total" {
  tab = open_tab("/")
  expect standings(tab) == [
    "Best stand-in",
    "7.3 points behind",
    "12.2 points behind",
    "Can’t cover one batch: its 1.8 kg is 0.36 kg short",
  ]
}

test "moving a weight changes the totals and the winner" {
  tab = open_tab("/")
  tab.type("Supply weight", "10")
  expect totals(tab) == ["231.6", "241.8", "254.4", "201.2"]
  expect standings(tab)[..3] == ["22.8 points behind", "12.6 points behind", "Best stand-in"]
  expect tab.texts(css(".total .winning")) == ["254.4"]
  expect tab.texts(css(".winning .hop-name")) == ["Old Friar"]
  expect tab.texts(css(".multiplier")) == ["× 7", "× 4", "× 4", "× 3", "× 4", "× 10"]
}

test "each total is the sum of the figures beneath it, as the sliders move" {
  tab = open_tab("/")
  for at, criterion in Criterion.all {
    tab.type("{criterion.label} weight", "{[0, 9, 1, 10, 7, 5][at]}")
    for position, total in totals(tab) {
      lines = beneath_total(tab, position + 1, ".points").filter_map(text => Points.read(text))
      expect lines.size == 6
      expect Points.read(total) == Points.units(lines.sum(points => points.units))
    }
  }
}

test "a bar is as long as its points" {
  tab = open_tab("/")
  full = tab.bounding_boxes(css(".contribution td:nth-child(3) .bar"))[0].width
  bars = tab.bounding_boxes(css(".contribution td:nth-child(3) .bar div"))
  expect bars.map(bar => (100.0 * bar.width / full).round()) == [70.0, 40.0, 32.0, 24.0, 16.0, 15.0]
}

test "a slider's track shows which lot would win at each notch" {
  tab = open_tab("/")
  pine = css(".track[data-criterion=pine] span")
  expect tab.texts(pine) == ["B", "", "", "A", "", "", "", "", "", "", ""]
  expect tab.count(css(".track[data-criterion=supply] .ink-1")) == 6
  expect tab.count(css(".track[data-criterion=supply] .ink-3")) == 5

  // North Beacon now leads by 6.5, and loses 4 for each notch of pine above 4.
  tab.type("Cost weight", "10")
  expect tab.texts(pine) == ["B", "", "", "", "", "", "A", "", "", "", ""]
}

test "a notch at which lots would tie is marked as level" {
  tab = open_tab("/")
  for criterion in Criterion.all { tab.type("{criterion.label} weight", "0") }
  expect tab.texts(css(".track[data-criterion=cost] span"))[..3] == ["=", "B", ""]
  expect standings(tab)[..3] == ["Tied for first", "Tied for first", "Tied for first"]
}

test "cost is marked as the note at the foot says" {
  tab = open_tab("/")
  expect tab.has_text(css(".method"), "half the cost earns 7.5, and double earns 2.5")
  enter(tab, "Price of lot B", "24")
  enter(tab, "Price of lot C", "30")
  expect beneath_total(tab, 2, ".working")[4] == "7.5 × 4"
  expect beneath_total(tab, 3, ".working")[4] == "2.5 × 4"
}
