// What finishes an entry, and when.
//
// What she types in the book counts once she presses Enter, or the field loses the focus. So the
// verdict never follows a half-typed number, and a control finishes an entry by taking the focus.
// It can do that too late or too early:
//
// - If the control's change puts the field's column away first, the entry is lost with it.
// - A finished entry can move the page, bring a column back or change the slip. If that comes in
//   the middle of a press, she may let go over another control, or get what she didn't choose.
//
// Most controls leave it to the browser, which gives them the focus as they're pressed. This file
// has those that need more.
import browser
import page
import ./state

// A slider acts while it's held. A mouse gives it the focus as it's pressed, but a finger never
// does. Under "Leaders only" a slide can put a column away, so it takes the focus at once.
pub fn press_slider(id: Str) {
  if state.is_leaders_only { take_the_focus(id) }
}

// Otherwise it waits until the finger lifts, since then nothing holds the slider still.
pub fn lift_from_slider(id: Str) { take_the_focus(id) }

// A score and "Try it" act as they're let go, and refuse the focus until then, by
// `on.mousedown.prevent`. An entry could move the score from under the pointer, or replace the
// suggestion that she has read. They then await this and act, so Undo takes the two back in order.
pub fn finish_the_entry(control_id: Str) {
  take_the_focus(control_id)
  await next_draw()
}

// The field hears of this by the next draw. `Window.focus` wouldn't move the focus until then.
fn take_the_focus(id: Str) {
  if document.get_element_by_id(id) is some(control) { control.focus(prevent_scroll: true) }
}

// A slider or a score is in her hand while it's pressed or has the focus, since she may go on to
// the next notch or score. With a finger, it only has the focus by the functions above.
const slider_or_score = ":is(.weight, .sniffed) input:is(:focus, :active)"

// The press on a tab or a remove button finishes an entry, and only counts if she lets go over it.
const tab_or_remove_button = ":is([role=tab], .remove):active"

// Where the control is that steady.stet has to keep still, as columns come and go.
pub fn held_control() -> page.Rect? { page.rect("{slider_or_score}, {tab_or_remove_button}") }

// A row of the book. When the control that has the focus goes, as it does with its column, the
// focus passes to the nearest element round it with a `tabindex`. So Tab goes on from the same row.
pub view FocusRow(children: view(), ...tr) {<tr tabindex="-1" ...>children()</tr>}
