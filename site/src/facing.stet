// Which lot faces the original, when there isn't room to show them all.
import ./state

var chosen_id: Int? = none

// It's the first lot until one is chosen, and again if that one is removed.
pub live position = state.lot_columns.find_where(column => column.id == @chosen_id) else 0

pub action turn_to(id: Int) {
  restart if running

  @chosen_id = id
  await next_draw()
  Window.scroll_into_view("lot-{id}")
}
