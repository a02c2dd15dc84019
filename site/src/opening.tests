// Helpers that open the page on a bench, for the page tests.
import json
import test_tabs { BrowserTab, open_blank_tab, open_tab }
import ./bench { Bench, Pairing }
import ./blending { Share }
import ./example { example_bench }

pub fn put_on_the_page(tab: BrowserTab, given: Bench) {
  tab.store(:local, "stand-in-hop", json.encode(given))
}

// The example with 5 kg of Morning Star and two blends. From A to F, the totals are 196.6, 189.3,
// 184.4, 208.7, 213.2 and 207.0.
pub fn six_columns() -> Bench {
  var given = example_bench()
  if edit given.lots.get(4) is some(lot) { lot.stock = 5 }
  given.add_blend(Pairing { first: 1, second: 2, share: 5 })
  given.add_blend(Pairing { first: 2, second: 3, share: 5 })
  given
}

// Opens the example with a blend, as E. The example's lots have the ids 1 to 4.
pub fn open_with_blend(first: Int, second: Int, share: Share) -> BrowserTab {
  var given = example_bench()
  given.add_blend(Pairing { first, second, share })
  tab = open_tab("/")
  put_on_the_page(tab, given)
  tab
}

// Opens those six columns, and turns on "Leaders only".
pub fn open_on_the_leaders() -> BrowserTab {
  tab = open_tab("/")
  put_on_the_page(tab, six_columns())
  tab.click("Leaders only")
  tab
}

// Opens those six columns on a touch screen of this size.
pub fn open_with_touch(width: Int, height: Int) -> BrowserTab {
  tab = open_blank_tab()
  tab.add_touch_screen()
  tab.visit("/")
  tab.resize(width, height)
  put_on_the_page(tab, six_columns())
  tab
}
