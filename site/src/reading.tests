// Helpers that read the page back, for the page tests.
import json
import test_tabs { BoundingBox, BrowserTab, css }
import ./bench { Bench }
import ./hops { Note }

pub fn totals(tab: BrowserTab) -> List<Text> { tab.texts(css(".total .column b")) }

pub fn standings(tab: BrowserTab) -> List<Text> { tab.texts(css(".column .standing")) }

// One part of each line beneath a column's total. Two cells come before the first column's.
pub fn beneath_total(tab: BrowserTab, column_number: Int, part: Str) -> List<Text> {
  tab.texts(css(".contribution td:nth-child({column_number + 2}) {part}"))
}

pub fn headline(tab: BrowserTab) -> Text { tab.texts(css(".headline")).join("") }

// The scores that are picked for a hop, such as "lot A", from citrus to earthiness.
pub fn scores(tab: BrowserTab, hop: Str) -> List<Int> {
  var picked = List<Int>()
  for note in Note.all {
    group = "[aria-label='{note.label} of {hop}']"
    picked.append(tab.texts(css("{group} input:checked + span")).filter_map(text => text.to_int()))
  }

  picked
}

// How long a bract or a tracing is, as a share of the longest. Its outline's third point is its
// tip.
pub fn bract_length(tab: BrowserTab, shape: Str) -> Text {
  outline = tab.attribute(css("path:is({shape}, {shape} > :first-child)"), "d")
    else panic("it has no outline")
  numbers = outline.replace("M0 0C", "").split(' ').list().filter_map(word => word.to_float())
  ((numbers[4] * numbers[4] + numbers[5] * numbers[5]).sqrt() / 62.0).to_fixed(2)
}

pub fn column_names(tab: BrowserTab) -> List<Text> { tab.texts(css(".column .hop-name")) }

pub fn saved_bench(tab: BrowserTab) -> Bench {
  json.decode<Bench>(tab.stored(:local, "stand-in-hop") else panic("nothing was saved"))
}

// The letters of the columns that show, as in "DEF".
pub fn letters(tab: BrowserTab) -> Text {
  tab.texts(css(".column .kicker")).join("").replace("Lot ", "").replace("Blend ", "")
}

// The same for the thumb index.
pub fn thumbs(tab: BrowserTab) -> Text { tab.texts(css(".thumb-index .column-letter")).join("") }

// The line that names the columns that are put away.
pub fn put_away_line(tab: BrowserTab) -> List<Text> { tab.texts(css(".put-away")) }

// How far each column that shows is from the window's left edge, and how wide it is.
pub fn places(tab: BrowserTab) -> List<(F64, F64)> {
  tab.bounding_boxes(css("th.column")).map(head => (head.x, head.width))
}

// The letters of the columns that are in full sight.
pub fn letters_in_sight(tab: BrowserTab) -> Text {
  (all, page) = (letters(tab), right_hand_page(tab))
  var found = ""
  for at, head in tab.bounding_boxes(css("th.column")) {
    if is_between(head, page) { found.add(all[at..at + 1]) }
  }

  found
}

// Whether all of a box is between the left-hand page and the book's edge.
pub fn is_beside_the_original(tab: BrowserTab, box: BoundingBox) -> Bool {
  is_between(box, right_hand_page(tab))
}

// Where it begins and ends, across the window.
fn right_hand_page(tab: BrowserTab) -> (F64, F64) {
  (left, book) = (tab.bounding_box(css("thead th.verso")), tab.bounding_box(css(".pages")))
  (left.x + left.width, book.x + book.width)
}

// The book scrolls by whole pixels, so a fraction of one doesn't count.
fn is_between(box: BoundingBox, edges: (F64, F64)) -> Bool {
  box.x > edges.0 - 1.0 and box.x + box.width < edges.1 + 1.0
}
