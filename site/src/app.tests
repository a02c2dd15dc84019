// The page as a whole, under random use and against the plain model.
import test_tabs { BrowserTab, css, open_tab }
import ./acting { enter }
import ./bench { Bench }
import ./by_hand { Ingredient, blended_bench, close_bench, slid, sliders }
import ./example { example_bench, larkhill_gold, old_friar }
import ./figures { dollars, kilos }
import ./hops { Dollars, Kilos, Lot, Original }
import ./marks { Criterion }
import ./opening { laptop, open_the_leaders_on, open_with_blend, put_on_the_page }
import ./reading { beneath_total, headline, standings, totals }

with test_tabs

test "the worked example in README.md runs as shown" {
  tab = open_tab("/")
  expect totals(tab) == ["196.6", "189.3", "184.4", "201.2"]
  expect standings(tab)[3] == "Can’t cover one batch: its 1.8 kg is 0.36 kg short"
  expect tab.texts(css(".slip p")) == [
    "Wren’s Early is the best stand-in.",
    "It covers 4 of the 8 batches wanted.",
    "The smallest change that gives a different winner is 2 notches: lower the pine weight from 4 to 2, and North Beacon wins.",
  ]

  tab.click("Try it")
  expect totals(tab) == ["176.6", "177.3", "164.4", "181.2"]
  expect headline(tab) == "North Beacon is the best stand-in."

  enter(tab, "Stock of lot D", "5")
  expect totals(tab)[3] == "188.7" and headline(tab) == "Morning Star is the best stand-in."
  for _ in 0..2 { tab.click("Undo") }
  expect totals(tab) == ["196.6", "189.3", "184.4", "201.2"]
}

test "random clicking and typing never breaks the page" {
  set_time_limit(120s)
  tab = open_tab("/")
  tab.run_random_steps(60)
}

test "random clicking and typing never breaks a page that has a blend" {
  set_time_limit(120s)
  tab = open_with_blend(2, 4, 3)
  tab.run_random_steps(60)
}

test "random clicking and typing never breaks a page that shows the leaders only" {
  set_time_limit(120s)
  open_the_leaders_on(laptop).run_random_steps(60)
}

test "on close benches, with and without blends, the page shows what the plain model works out" {
  set_time_limit(120s)
  has_blends = each(false, true)
  tab = open_tab("/")
  tab.resize(1024, 800)  // At this width, both the thumb index and every column show.
  var seen = ""
  for seed in 0..24 {
    given = if has_blends { blended_bench(u64(seed)) } else { close_bench(u64(seed)) }
    put_on_the_page(tab, given)
    check_columns(tab, given)
    check_tracks(tab, given)
    seen.add(standings(tab)[if has_blends { given.lots.size } else { 0 }..].join(" "))
  }

  // The benches bring out every standing. Where there are blends, it's theirs that count.
  shortage = if has_blends { "kg short" } else { "is 0.001 kg short" }
  for words in ["Best stand-in", "Tied for first", "points behind", shortage] {
    expect seen.contains(words)
  }
}

test "the most extreme figures are exact in the browser too" {
  tab = open_tab("/")
  var extreme = Bench { ..example_bench(), lots: Map() }
  extreme.original = Original { ..larkhill_gold, alpha: 100, dose: 499.999 }
  extreme.add_lot(Lot { ..old_friar, alpha: 0.1, price: 9999.99, stock: 100_000 })
  put_on_the_page(tab, extreme)
  expect tab.texts(css(".column .per-batch")) == ["499,999 kg a batch, for $4,999,985,000.01"]
  expect standings(tab) == ["Can’t cover one batch: its 100,000 kg is 399,999 kg short"]
}

fn check_columns(tab: BrowserTab, given: Bench) {
  (original, modeled, setting) = (given.original, by_hand.columns_of(given), sliders(given.weights))
  winning = by_hand.winners(given, setting)
  points = modeled.map(column => by_hand.total(original, column, setting))
  expect totals(tab) == points.map(tenths)

  per_batch = tab.texts(css(".column .per-batch"))
  (heads, index, announced) = (standings(tab), tab.texts(css(".thumb-index small")), headline(tab))
  for position, column in modeled {
    grams = Kilos.units(column.sum(one => by_hand.grams_needed(original, column, one)))
    cost = Dollars.units(by_hand.cents(original, column))
    expect per_batch[position] == "{kilos(grams)} a batch, for {dollars(cost)}"

    total = tenths(points[position])
    (head, thumb) = if by_hand.is_short(original, column) {
      ("Can’t cover one batch: {shortages(original, column)}", Text("can’t cover a batch"))
    } else if winning == [position] {
      (Text("Best stand-in"), "{total}, the best")
    } else if winning.has(position) {
      (Text("Tied for first"), "{total}, tied")
    } else {
      ("{tenths(points[winning[0]] - points[position])} points behind", total)
    }

    expect heads[position] == head and index[position] == thumb
    if setting.sum() > 0 and column is [alone] {
      is_in_a_winner = winning.any(winner => modeled[winner].any(one => one.lot == alone.lot))
      expect announced.contains(alone.lot.name) == is_in_a_winner
    }

    cell = ".total td:nth-child({position + 3})"
    expect tab.is_visible(css("{cell}.winning")) == winning.has(position)
    expect tab.is_visible(css("{cell}.short")) == by_hand.is_short(original, column)

    earned = by_hand.marks(original, column)
    expect beneath_total(tab, position + 1, ".line") == List.filled_by(
      6,
      at => "{tenths(earned[at])} × {setting[at]} = {tenths(earned[at] * setting[at])}",
    )
  }
}

fn shortages(original: Original, column: [Ingredient]) -> Text {
  var said = List<Text>()
  for one in column {
    missing = Kilos.units(by_hand.grams_needed(original, column, one) - one.lot.stock.units)
    subject = if column.size == 1 { "its {kilos(one.lot.stock)}" } else { Text(one.lot.name) }
    if missing > 0 { said.push("{subject} is {kilos(missing)} short") }
  }

  said.join(", and ")
}

fn check_tracks(tab: BrowserTab, given: Bench) {
  for slider, criterion in Criterion.all {
    notches = List.filled_by(11, notch => {
      winning = by_hand.winners(given, slid(sliders(given.weights), slider, notch))
      ink = if winning is [only] { "ink-{only + 1}" } else { Text("undecided") }
      "[data-criterion={criterion.name}] .{ink}:nth-child({notch + 1})"
    })

    expect tab.count(css(notches.join(", "))) == 11
  }
}

fn tenths(points: Int) -> Text { "{points / 10}.{points % 10}" }
