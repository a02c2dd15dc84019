// Which lot faces the original, when there isn't room to show them all.
import browser
import ./state

var chosen_id: Int? = none
var marked_id: Int? = none
var marked_scroll = 0.0

// It's the first lot until one is chosen, and again if that one is removed.
live chosen = state.lot_columns.find_where(column => column.id == @chosen_id) else 0
live is_put_away = state.showing.put_away.any(column => column.position == @chosen)

pub live position = if @is_put_away { state.showing.shown[0].position } else { @chosen }

// The book stays where it has turned, even if the other column comes back.
task keep_the_turn {
  run while @is_put_away

  @chosen_id = state.lot_columns[@position].id
}

// A scroll that begins on a slider moves it for a moment, which mustn't leave the book turned.
pub fn mark_the_place() {
  (@marked_id, @marked_scroll) = (@chosen_id, pages().scroll_left)
}

pub action turn_back() {
  restart if running

  @chosen_id = @marked_id
  await next_draw()
  pages().scroll_to(left: @marked_scroll, behavior: :instant)
}

fn pages() -> Element {
  document.query_selector(".pages") else panic("the book is always drawn")
}

pub action turn_to(id: Int) {
  restart if running

  @chosen_id = id
  await next_draw()
  Window.scroll_into_view("lot-{id}")
}
