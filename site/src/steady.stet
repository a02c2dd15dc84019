// Keeps a control under her hand as the leaders come and go. The line, the thumb index and the
// heads of the columns may all be above it, and each changes height with the columns that show.
import browser
import page
import ./finishing
import ./state

// Where the page can't scroll up far enough, this many pixels are left blank under the line.
pub var gap = 0.0

// The page is kept long enough to scroll down this many pixels, even in a very tall window.
pub var scrolled = 0.0

task hold_the_control_still {
  restart on state.showing, state.is_leaders_only

  before = control_to_hold() else {
    (@gap, @scrolled) = (0.0, 0.0)
    return
  }

  await next_draw()
  after = control_to_hold() else return
  if after.y == before.y { return }

  needed = window.scroll_y + after.y - before.y - @gap
  @scrolled = max(needed.ceil(), 0.0)
  @gap = @scrolled - needed
  await next_draw()
  window.scroll_to(top: @scrolled, behavior: :instant)
}

// With the switch off, no column is put away or comes back.
fn control_to_hold() -> page.Rect? {
  if state.is_leaders_only { finishing.held_control() } else { none }
}
