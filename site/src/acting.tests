// Helpers that type, tap, drag and scroll as the brewer would, for the page tests.
import test_tabs { BoundingBox, BrowserTab, css }

// Writes over a field, and finishes the entry.
pub fn enter(tab: BrowserTab, field: Str, text: Str) {
  tab.type(field, text)
  tab.press("enter")
}

// Fills in the open form for a lot that takes 2 kg a batch, for $72, and covers 8 batches.
pub fn describe_tinker(tab: BrowserTab) {
  tab.type("Name", "Tinker")
  tab.type("Alpha acid", "10.8")
  tab.type("Price", "36")
  tab.type("Stock", "16")
  for score in ["Citrus: 4", "Pine: 2", "Fruit: 3", "Earthiness: 0"] { tab.click(score) }
}

pub fn point_at_notch(tab: BrowserTab, slider: Str, notch: Int) {
  tab.point_at(slider, (F64(notch) + 0.5) * tab.bounding_box(slider).width / 11.0, 14.0)
}

// Taps whatever is now in the middle of this part of the window.
pub fn tap_at(tab: BrowserTab, place: BoundingBox) {
  main = tab.bounding_box(css("main"))
  (x, y) = (place.x + place.width / 2.0, place.y + place.height / 2.0)
  tab.finger_down(css("main"), x - main.x, y - main.y)
  tab.finger_up()
}

// The same, with a mouse.
pub fn click_at(tab: BrowserTab, place: BoundingBox) {
  main = tab.bounding_box(css("main"))
  (x, y) = (place.x + place.width / 2.0, place.y + place.height / 2.0)
  tab.point_at(css("main"), x - main.x, y - main.y)
  tab.pointer_down()
  tab.pointer_up()
}
