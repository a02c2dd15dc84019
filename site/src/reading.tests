// Helpers that read the page back, for the page tests.
import test_tabs { BrowserTab, css }
import ./hops { Note }

pub fn totals(tab: BrowserTab) -> List<Text> { tab.texts(css(".total .lot b")) }

pub fn standings(tab: BrowserTab) -> List<Text> { tab.texts(css(".lot .standing")) }

// One part of each line beneath a lot's total. Two cells come before the first lot's.
pub fn beneath_total(tab: BrowserTab, lot_number: Int, part: Str) -> List<Text> {
  tab.texts(css(".contribution td:nth-child({lot_number + 2}) {part}"))
}

pub fn headline(tab: BrowserTab) -> Text { tab.texts(css(".headline")).join("") }

// The scores that are picked for a hop, such as "lot A", from citrus to earthiness.
pub fn scores(tab: BrowserTab, hop: Str) -> List<Int> {
  var picked = List<Int>()
  for note in Note.all {
    group = "[aria-label='{note.label} of {hop}']"
    picked.append(tab.texts(css("{group} input:checked + span")).filter_map(text => text.to_int()))
  }

  picked
}

// Writes over a field, and finishes the entry.
pub fn enter(tab: BrowserTab, field: Str, text: Str) {
  tab.type(field, text)
  tab.press("enter")
}
