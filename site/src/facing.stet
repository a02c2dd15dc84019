// Which column faces the original, when there isn't room to show them all.
import browser
import ./state

// Where the book was turned: the column that was chosen, and how far it was scrolled sideways.
pub data Bookmark { chosen_id: Int? = none, scroll: F64 = 0.0 }

var chosen_id: Int? = none

// It's the first column until one is chosen, and again if that one is removed.
live chosen = state.all_columns.find_where(column => column.id == @chosen_id) else 0
live is_put_away = state.showing.put_away.any(column => column.position == @chosen)

pub live position = if @is_put_away { state.showing.shown[0].position } else { @chosen }

// The book stays where it has turned, even if the other column comes back.
task keep_the_turn {
  run while @is_put_away

  @chosen_id = state.all_columns[@position].id
}

pub fn bookmark() -> Bookmark {
  Bookmark { chosen_id: @chosen_id, scroll: pages().scroll_left }
}

pub action turn_back(mark: Bookmark) {
  restart if running

  @chosen_id = mark.chosen_id
  await next_draw()
  pages().scroll_to(left: mark.scroll, behavior: :instant)
}

fn pages() -> Element {
  document.query_selector(".pages") else panic("the book is always drawn")
}

pub action turn_to(id: Int) {
  restart if running

  @chosen_id = id
  await next_draw()
  Window.scroll_into_view("column-{id}")
}
