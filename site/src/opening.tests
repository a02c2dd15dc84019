// Helpers that open the page on a bench, for the page tests.
import json
import test_tabs { BrowserTab, open_blank_tab }
import ./bench { Bench, Pairing }
import ./blending { Share }
import ./example { example_bench }

pub data Screen { width: Int, height: Int, has_touch: Bool = false }

// `open_tab` opens a window of this size too.
pub const laptop = Screen { width: 1280, height: 800 }
pub const desktop = Screen { width: 1280, height: 900 }
pub const phone = touch_screen(390, 800)

pub fn touch_screen(width: Int, height: Int) -> Screen { Screen { width, height, has_touch: true } }

// With no bench given, nothing is saved, and the page shows the example.
pub fn open_on(screen: Screen, given: Bench? = none) -> BrowserTab {
  tab = open_blank_tab()
  if screen.has_touch { tab.add_touch_screen() }
  tab.visit("/")
  tab.resize(screen.width, screen.height)
  if given is some(saved) { put_on_the_page(tab, saved) }
  tab
}

// Opens the six columns, and turns on "Leaders only", so that D, E and F show.
pub fn open_the_leaders_on(screen: Screen) -> BrowserTab {
  tab = open_on(screen, six_columns())
  if screen.has_touch { tab.tap("Leaders only") } else { tab.click("Leaders only") }
  tab
}

// The page takes it for another tab's save.
pub fn put_on_the_page(tab: BrowserTab, given: Bench) {
  tab.store(:local, "stand-in-hop", json.encode(given))
}

// The example with 5 kg of Morning Star and two blends. From A to F, the totals are 196.6, 189.3,
// 184.4, 208.7, 213.2 and 207.0.
pub fn six_columns() -> Bench {
  var given = example_bench()
  if edit given.lots.get(4) is some(lot) { lot.stock = 5 }
  given.add_blend(Pairing { first: 1, second: 2, share: 5 })
  given.add_blend(Pairing { first: 2, second: 3, share: 5 })
  given
}

// Opens the example with a blend, as E. The example's lots have the ids 1 to 4.
pub fn open_with_blend(first: Int, second: Int, share: Share) -> BrowserTab {
  var given = example_bench()
  given.add_blend(Pairing { first, second, share })
  open_on(laptop, given)
}
