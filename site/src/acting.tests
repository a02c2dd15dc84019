// Helpers that type, tap, drag and scroll as the brewer would, for the page tests.
import test_tabs { BoundingBox, BrowserTab, css, wait }

// Writes over a field, and finishes the entry.
pub fn enter(tab: BrowserTab, field: Str, text: Str) {
  tab.type(field, text)
  tab.press("enter")
}

// Fills in the open form for a lot that takes 2 kg a batch, for $72, and covers 8 batches.
pub fn describe_tinker(tab: BrowserTab) {
  tab.type("Name", "Tinker")
  tab.type("Alpha acid", "10.8")
  tab.type("Price", "36")
  tab.type("Stock", "16")
  for score in ["Citrus: 4", "Pine: 2", "Fruit: 3", "Earthiness: 0"] { tab.click(score) }
}

pub fn point_at_notch(tab: BrowserTab, slider: Str, notch: Int) {
  tab.point_at(slider, (F64(notch) + 0.5) * tab.bounding_box(slider).width / 11.0, 14.0)
}

// Presses the mouse at the first notch, and lets go at the last.
pub fn drag_slider(tab: BrowserTab, slider: Str, notches: [Int]) {
  for at, notch in notches {
    point_at_notch(tab, slider, notch)
    if at == 0 { tab.pointer_down() }
  }

  tab.pointer_up()
}

// Draws a finger between two points, which are measured from a control's top left corner.
pub fn swipe(tab: BrowserTab, control: Str, from: (F64, F64), to: (F64, F64)) {
  tab.focus(control)
  wait(1s)
  tab.finger_down(control, from.0, from.1)
  tab.finger_move(control, to.0, to.1)
  tab.finger_up()
}

// Taps whatever is now in the middle of this part of the window.
pub fn tap_at(tab: BrowserTab, place: BoundingBox) {
  main = tab.bounding_box(css("main"))
  (x, y) = (place.x + place.width / 2.0, place.y + place.height / 2.0)
  tab.finger_down(css("main"), x - main.x, y - main.y)
  tab.finger_up()
}

// The same, with a mouse.
pub fn click_at(tab: BrowserTab, place: BoundingBox) {
  main = tab.bounding_box(css("main"))
  (x, y) = (place.x + place.width / 2.0, place.y + place.height / 2.0)
  tab.point_at(css("main"), x - main.x, y - main.y)
  tab.pointer_down()
  tab.pointer_up()
}

// Scrolls the page by this many pixels, and lets it settle.
pub fn scroll_down(tab: BrowserTab, distance: F64) {
  tab.scroll_by(css(".slip"), 0.0, distance)
  wait(1s)
}

// The same for the book, toward its last column.
pub fn scroll_across(tab: BrowserTab, distance: F64) {
  tab.scroll_by(css(".total"), distance, 0.0)
  wait(1s)
}
