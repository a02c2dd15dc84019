// Keeps a slider or a score under her hand as the leaders come and go. The line, the thumb index
// and the heads of the columns are all above it, and each changes height with the columns that
// show.
import browser
import page
import ./state

// Where the page can't scroll up far enough, this many pixels are left blank above the book.
pub var gap = 0.0

// The page is kept long enough to scroll down this many pixels, even in a very tall window.
pub var scrolled = 0.0

task hold_the_control_still {
  restart on state.showing, state.is_leaders_only

  before = held_control() else {
    (@gap, @scrolled) = (0.0, 0.0)
    return
  }

  await next_draw()
  after = held_control() else return
  if after.y == before.y { return }

  needed = window.scroll_y + after.y - before.y - @gap
  @scrolled = max(needed.ceil(), 0.0)
  @gap = @scrolled - needed
  await next_draw()
  window.scroll_to(top: @scrolled, behavior: :instant)
}

fn held_control() -> page.Rect? {
  if not state.is_leaders_only { return none }
  page.rect(":is(.weight, .sniffed) input:is(:focus, :active)")
}
