// What a blend's column shows, from its head to its foot.
import test_tabs { css, open_tab }
import ./acting { enter }
import ./bench { Bench, Pairing }
import ./example { example_bench }
import ./hops { Aroma, Lot }
import ./opening { open_with_blend, put_on_the_page }
import ./reading { beneath_total, bract_length, column_names, headline, standings, totals }

with test_tabs

test "a blend stands after the lots, with figures of its own, and may win" {
  tab = open_with_blend(1, 2, 5)
  expect tab.texts(css(".ink-5 .kicker")) == ["Blend E"]
  expect column_names(tab)[4] == "50% Wren’s Early with 50% North Beacon"
  expect tab.texts(css(".derived"))[1] == "11.2%"
  expect tab.texts(css(".averaged")) == ["4.5", "3", "3", "1.5"]
  expect tab.texts(css(".sniffed .ink-5 small"))
    == ["0.5 too much", "1 too much", "a match", "0.5 too little"]
  expect bract_length(tab, ".ink-5 .bract[data-note=citrus]") == "0.90"
  expect tab.texts(css(".amounts .part")) == ["Wren’s Early 0.965 kg", "North Beacon 0.965 kg"]
  expect tab.texts(css(".costs .part")) == ["Wren’s Early $32.81", "North Beacon $34.74"]
  expect tab.texts(css(".ink-5 .figure")) == ["1.93 kg", "$67.55", "10 covered"]
  expect beneath_total(tab, 5, ".working")
    == ["9.0 × 7", "8.0 × 4", "10.0 × 4", "9.0 × 3", "5.3 × 4", "10.0 × 3"]
  expect standings(tab)[0] == "16.6 points behind" and standings(tab)[4] == "Best stand-in"
  expect headline(tab) == "50% Wren’s Early with 50% North Beacon is the best stand-in."
  expect tab.count(css(".caveat, .runs-out")) == 0
  expect tab.count(css(".track[data-criterion=fruit] .ink-5")) == 11
}

test "a lot that's short by itself may be part of a winning blend" {
  tab = open_with_blend(1, 4, 2)
  expect tab.texts(css(".amounts .part")) == ["Wren’s Early 0.45 kg", "Morning Star 1.8 kg"]
  expect tab.texts(css(".ink-5 .figure")) == ["2.25 kg", "$71.10", "1 covered"]
  expect tab.texts(css(".runs-out")) == ["Morning Star runs out first"]
  expect totals(tab)[3..] == ["201.2", "201.2"]
  expect standings(tab)[3..]
    == ["Can’t cover one batch: its 1.8 kg is 0.36 kg short", "Best stand-in"]
  expect tab.texts(css(".caveat")) == ["It covers 1 of the 8 batches wanted."]
}

test "a blend names each lot that's short" {
  tab = open_with_blend(1, 2, 5)
  enter(tab, "Stock of lot B", "0.5")
  expect standings(tab)[4] == "Can’t cover one batch: North Beacon is 0.465 kg short"
  expect totals(tab)[4] == "183.2"
  enter(tab, "Stock of lot A", "0.964")
  expect standings(tab)[4]
    == "Can’t cover one batch: Wren’s Early is 0.001 kg short, and North Beacon is 0.465 kg short"
}

test "a blend follows its lots, and can't be written over" {
  tab = open_with_blend(1, 2, 3)
  expect tab.count(css(".ink-4 input")) == 28 and tab.count(css(".ink-5 input")) == 0
  enter(tab, "Name of lot A", "Goldfinch")
  enter(tab, "Alpha acid of lot A", "8.01")
  enter(tab, "Price of lot B", "10")
  tab.click("Pine of lot B: 1")
  expect tab.texts(css(".derived")) == ["30% Goldfinch with 70% North Beacon", "12.483%"]
  expect tab.texts(css(".amounts .ink-5 small")) == ["2.4 kg × 9 ÷ 12.483"]
  expect tab.texts(css(".averaged"))[1] == "1.3"
  expect tab.texts(css(".particulars .part"))
    == ["Goldfinch $34.00/kg", "North Beacon $10.00/kg", "Goldfinch 12 kg", "North Beacon 10 kg"]
}

test "a blend's batches are counted before rounding, and both lots may run out together" {
  var given = Bench { ..example_bench(), lots: Map() }
  (given.original.dose, given.original.alpha, given.original.batches_wanted) = (1, 10, 3)
  ash = Lot {
    name: "Ash",
    alpha: 4,
    price: 20,
    stock: 2.5,
    aroma: Aroma { citrus: 5, pine: 2, fruit: 3, earth: 2 },
  }

  given.add_lot(ash)
  given.add_lot(Lot { ..ash, name: "Birch", alpha: 8, aroma: Aroma { ..ash.aroma, citrus: 3 } })
  given.add_blend(Pairing { first: 1, second: 2, share: 5 })
  tab = open_tab("/")
  put_on_the_page(tab, given)
  expect tab.texts(css(".amounts .part")) == ["Ash 0.834 kg", "Birch 0.834 kg"]
  expect tab.texts(css(".ink-3 .figure")) == ["1.668 kg", "$33.36", "3 covered"]
  expect tab.texts(css(".total .winning")) == ["228.0"] and tab.count(css(".runs-out")) == 0
  enter(tab, "Batches wanted", "4")
  expect tab.texts(css(".runs-out")) == ["Both Ash and Birch run out together"]
}
