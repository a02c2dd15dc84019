// A control on the left-hand page scrolls nothing if it's in full sight, and the keys bring any
// control into sight.
import test_tabs { BrowserTab, css, open_tab, wait }
import ./acting { enter, scroll_down, tap_at }
import ./hops { Note }
import ./marks { Criterion }
import ./opening { open_on, open_with_blend, phone, put_on_the_page, six_columns, touch_screen }
import ./reading { is_beside_the_original, letters_in_sight, totals }

with test_tabs

test "a finger that drags a weight leaves the book where it was turned" {
  tab = open_on(touch_screen(1024, 768), six_columns())
  tab.tap(css("[role=tab]:nth-of-type(6)"))
  if each(false, true) { tab.type("Name of the original", "Unfinished") }
  bring_above_the_slip(tab, "Cost weight", 100.0)
  (before, notch) = (scrolling(tab), tab.bounding_box("Cost weight").width / 11.0)
  tab.finger_down("Cost weight", 4.5 * notch, 14.0)
  tab.finger_move("Cost weight", 8.5 * notch, 14.0)
  tab.finger_up()
  wait(1s)
  expect scrolling(tab) == before and letters_in_sight(tab) == "DEF"
  expect totals(tab)[3..] == ["229.9", "234.4", "229.0"]
}

test "typing over the original's price leaves the book where it was turned" {
  tab = open_tab("/")
  tab.resize(1024, 768)
  put_on_the_page(tab, six_columns())
  tab.click(css("[role=tab]:nth-of-type(6)"))
  bring_above_the_slip(tab, "Price of the original", 100.0)
  before = scrolling(tab)
  tab.click("Price of the original")
  for key in ["ctrl+a", "3", "5", "enter"] { tab.press(key) }
  expect scrolling(tab) == before and totals(tab)[3..] == ["211.5", "216.0", "209.4"]
}

test "on a phone, a tap on a slider just above the slip doesn't scroll the page" {
  tab = open_on(phone, six_columns())
  bring_above_the_slip(tab, "Cost weight", 5.0)
  before = scrolling(tab)
  tap_at(tab, tab.bounding_box("Cost weight"))
  wait(1s)
  expect scrolling(tab) == before and tab.value("Cost weight") == "5"
}

test "no control on the left-hand page scrolls anything, by finger, mouse or keys" {
  set_time_limit(120s)
  tab = open_on(touch_screen(1024, 768), six_columns())
  tab.tap(css("[role=tab]:nth-of-type(6)"))
  is_by_finger = each(true, false)
  sliders = Criterion.all.map(criterion => "{criterion.label} weight")
  scores = Note.all.map(note => "{note.label} of the original: 1")
  fields: List<Text> = [
    "Name of the original",
    "Alpha acid of the original",
    "Price of the original",
    "Amount of the original in one batch",
    "Batches wanted",
  ]
  for control in sliders + scores + fields {
    put_on_the_page(tab, six_columns())
    bring_above_the_slip(tab, control, 50.0)
    (before, place) = (scrolling(tab), tab.bounding_box(control))
    if is_by_finger { tap_at(tab, tab.bounding_box(control)) } else { tab.click(control) }
    expect tab.is_focused(control) and scrolling(tab) == before

    tab.hover(css(".slip"))
    keys: List<Text> = if fields.has(control) {
      ["ctrl+a", "7", "enter"]
    } else {
      ["right", "left"]
    }

    for key in keys { tab.press(key) }
    if sliders[1..].has(control) { tab.press("shift+tab") }
    wait(1s)

    // An entry can make the heads taller, and the browser then keeps its field where it was.
    expect scrolling(tab).0 == before.0 and (tab.bounding_box(control).y - place.y).abs() < 1.0
  }
}

test "every control that Tab reaches comes into full sight, even past a tall slip and a warning" {
  set_time_limit(120s)
  tab = open_with_blend(1, 2, 5)
  (width, height) = each((820, 600), (360, 740))
  tab.resize(width, height)
  enter(tab, "Name of lot A", "Hallertauer Mittelfrüh, from last year’s harvest")
  enter(tab, "Price of the original", "dear")
  key = each("tab", "shift+tab")
  tab.focus(if key == "tab" { "Remove lot A" } else { "Batches wanted" })
  var reached = 0
  while tab.count(css(".pages :focus")) == 1 {
    if reached > 0 {
      control = tab.bounding_box(css(":focus"))

      // The page scrolls by whole pixels, so a fraction of one doesn't count.
      expect control.y > -1.0 and control.y + control.height <= tab.bounding_box(css(".slip")).y
      expect tab.count(css(".warnings")) == 0
        or not control.overlaps(tab.bounding_box(css(".warnings")))
      expect tab.count(css(".column :focus")) == 0 or is_beside_the_original(tab, control)
    }

    reached += 1
    tab.press(key)
  }

  expect reached >= 20
}

test "a field that she types in comes out from under the slip and the left-hand page" {
  tab = open_on(touch_screen(1024, 768), six_columns())
  tab.click("Price of lot A")
  tab.scroll_by(css(".particulars"), 1000.0, 0.0)
  bring_above_the_slip(tab, "Price of lot A", -50.0)
  expect not is_beside_the_original(tab, tab.bounding_box("Price of lot A"))
  tab.press("1")
  field = tab.bounding_box("Price of lot A")
  expect is_beside_the_original(tab, field) and not field.overlaps(tab.bounding_box(css(".slip")))
}

test "a click on a control just above the slip doesn't scroll the page" {
  tab = open_tab("/")
  for control in ["Supply weight", "Citrus of lot B: 1", "Price of lot A"] {
    tab.resize(1280, 2000)
    tab.hover(control)
    before = tab.bounding_box(control)
    tab.resize(1280, before.y.to_int_clamped(0, 2000) + 120)
    tab.pointer_down()
    tab.pointer_up()
    wait(1s)
    expect tab.is_focused(control) and tab.bounding_box(control).y == before.y
  }
}

test "a score that's reached by Tab is scrolled clear of the slip" {
  tab = open_tab("/")
  tab.press_in("Supply weight", "tab")
  wait(1s)
  expect tab.is_focused("Citrus of the original: 4")
  expect not tab.bounding_box("Citrus of the original: 4").overlaps(tab.bounding_box(css(".slip")))
}

// How far the book has scrolled sideways, and the page down.
fn scrolling(tab: BrowserTab) -> (F64, F64) {
  (tab.bounding_box(css("table")).x, tab.bounding_box(css("main")).y)
}

fn bring_above_the_slip(tab: BrowserTab, control: Str, room: F64) {
  (box, slip) = (tab.bounding_box(control), tab.bounding_box(css(".slip")))
  scroll_down(tab, (box.y + box.height + room - slip.y).round())
}
