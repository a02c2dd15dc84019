// Helpers that read the page back, for the page tests.
import json
import test_tabs { BoundingBox, BrowserTab, css, open_blank_tab, open_tab }
import ./bench { Bench, Pairing }
import ./blending { Share }
import ./example { example_bench }
import ./hops { Note }

pub fn totals(tab: BrowserTab) -> List<Text> { tab.texts(css(".total .lot b")) }

pub fn standings(tab: BrowserTab) -> List<Text> { tab.texts(css(".lot .standing")) }

// One part of each line beneath a lot's total. Two cells come before the first lot's.
pub fn beneath_total(tab: BrowserTab, lot_number: Int, part: Str) -> List<Text> {
  tab.texts(css(".contribution td:nth-child({lot_number + 2}) {part}"))
}

pub fn headline(tab: BrowserTab) -> Text { tab.texts(css(".headline")).join("") }

// The scores that are picked for a hop, such as "lot A", from citrus to earthiness.
pub fn scores(tab: BrowserTab, hop: Str) -> List<Int> {
  var picked = List<Int>()
  for note in Note.all {
    group = "[aria-label='{note.label} of {hop}']"
    picked.append(tab.texts(css("{group} input:checked + span")).filter_map(text => text.to_int()))
  }

  picked
}

// How long a bract or a tracing is, as a share of the longest. Its outline's third point is its
// tip.
pub fn bract_length(tab: BrowserTab, shape: Str) -> Text {
  outline = tab.attribute(css("path:is({shape}, {shape} > :first-child)"), "d")
    else panic("it has no outline")
  numbers = outline.replace("M0 0C", "").split(' ').list().filter_map(word => word.to_float())
  ((numbers[4] * numbers[4] + numbers[5] * numbers[5]).sqrt() / 62.0).to_fixed(2)
}

// Writes over a field, and finishes the entry.
pub fn enter(tab: BrowserTab, field: Str, text: Str) {
  tab.type(field, text)
  tab.press("enter")
}

pub fn lot_names(tab: BrowserTab) -> List<Text> { tab.texts(css(".lot .hop-name")) }

// Fills in the open form for a lot that takes 2 kg a batch, for $72, and covers 8 batches.
pub fn describe_tinker(tab: BrowserTab) {
  tab.type("Name", "Tinker")
  tab.type("Alpha acid", "10.8")
  tab.type("Price", "36")
  tab.type("Stock", "16")
  for score in ["Citrus: 4", "Pine: 2", "Fruit: 3", "Earthiness: 0"] { tab.click(score) }
}

pub fn put_on_the_page(tab: BrowserTab, given: Bench) {
  tab.store(:local, "stand-in-hop", json.encode(given))
}

pub fn saved_bench(tab: BrowserTab) -> Bench {
  json.decode<Bench>(tab.stored(:local, "stand-in-hop") else panic("nothing was saved"))
}

// Opens the example with a blend, as E. The example's lots have the ids 1 to 4.
pub fn open_with_blend(first: Int, second: Int, share: Share) -> BrowserTab {
  var given = example_bench()
  given.add_blend(Pairing { first, second, share })
  tab = open_tab("/")
  put_on_the_page(tab, given)
  tab
}

// The example with 5 kg of Morning Star and two blends. From A to F, the totals are 196.6, 189.3,
// 184.4, 208.7, 213.2 and 207.0.
pub fn six_columns() -> Bench {
  var given = example_bench()
  if edit given.lots.get(4) is some(lot) { lot.stock = 5 }
  given.add_blend(Pairing { first: 1, second: 2, share: 5 })
  given.add_blend(Pairing { first: 2, second: 3, share: 5 })
  given
}

// Opens those six columns, and turns on "Leaders only".
pub fn open_on_the_leaders() -> BrowserTab {
  tab = open_tab("/")
  put_on_the_page(tab, six_columns())
  tab.click("Leaders only")
  tab
}

// Opens those six columns on a touch screen of this size.
pub fn open_with_touch(width: Int, height: Int) -> BrowserTab {
  tab = open_blank_tab()
  tab.add_touch_screen()
  tab.visit("/")
  tab.resize(width, height)
  put_on_the_page(tab, six_columns())
  tab
}

pub fn point_at_notch(tab: BrowserTab, slider: Str, notch: Int) {
  tab.point_at(slider, (F64(notch) + 0.5) * tab.bounding_box(slider).width / 11.0, 14.0)
}

// Taps whatever is now in the middle of this part of the window.
pub fn tap_at(tab: BrowserTab, place: BoundingBox) {
  main = tab.bounding_box(css("main"))
  (x, y) = (place.x + place.width / 2.0, place.y + place.height / 2.0)
  tab.finger_down(css("main"), x - main.x, y - main.y)
  tab.finger_up()
}

// The same, with a mouse.
pub fn click_at(tab: BrowserTab, place: BoundingBox) {
  main = tab.bounding_box(css("main"))
  (x, y) = (place.x + place.width / 2.0, place.y + place.height / 2.0)
  tab.point_at(css("main"), x - main.x, y - main.y)
  tab.pointer_down()
  tab.pointer_up()
}

// The letters of the columns that show, as in "DEF".
pub fn letters(tab: BrowserTab) -> Text {
  tab.texts(css(".lot .kicker")).join("").replace("Lot ", "").replace("Blend ", "")
}

// The same for the thumb index.
pub fn thumbs(tab: BrowserTab) -> Text { tab.texts(css(".thumb-index .lot-letter")).join("") }

// The line that names the columns that are put away.
pub fn line(tab: BrowserTab) -> List<Text> { tab.texts(css(".put-away")) }

// How far each column that shows is from the window's left edge, and how wide it is.
pub fn places(tab: BrowserTab) -> List<(F64, F64)> {
  tab.bounding_boxes(css("th.lot")).map(head => (head.x, head.width))
}

// The letters of the columns that are in full sight.
pub fn letters_in_sight(tab: BrowserTab) -> Text {
  (all, page) = (letters(tab), right_hand_page(tab))
  var found = ""
  for at, head in tab.bounding_boxes(css("th.lot")) {
    if is_between(head, page) { found.add(all[at..at + 1]) }
  }

  found
}

// Whether all of a box is between the left-hand page and the book's edge.
pub fn is_beside_the_original(tab: BrowserTab, box: BoundingBox) -> Bool {
  is_between(box, right_hand_page(tab))
}

// Where it begins and ends, across the window.
fn right_hand_page(tab: BrowserTab) -> (F64, F64) {
  (left, book) = (tab.bounding_box(css("thead th.verso")), tab.bounding_box(css(".pages")))
  (left.x + left.width, book.x + book.width)
}

// The book scrolls by whole pixels, so a fraction of one doesn't count.
fn is_between(box: BoundingBox, edges: (F64, F64)) -> Bool {
  box.x > edges.0 - 1.0 and box.x + box.width < edges.1 + 1.0
}
