// Helpers that read the page back, for the page tests.
import test_tabs { BrowserTab, css }

pub fn totals(tab: BrowserTab) -> List<Text> { tab.texts(css(".total .lot b")) }

pub fn standings(tab: BrowserTab) -> List<Text> { tab.texts(css(".lot .standing")) }

// One part of each line beneath a lot's total. Two cells come before the first lot's.
pub fn beneath_total(tab: BrowserTab, lot_number: Int, part: Str) -> List<Text> {
  tab.texts(css(".contribution td:nth-child({lot_number + 2}) {part}"))
}

pub fn headline(tab: BrowserTab) -> Text { tab.texts(css(".headline")).join("") }
