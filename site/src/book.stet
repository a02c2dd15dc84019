// The open book, under a thumb index for turning to a column that's out of sight.
import browser
import widgets/tabs
import ./facing
import ./heads { Heads }
import ./names { short_name }
import ./particulars { Particulars }
import ./reckoning { Reckoning }
import ./scaled { Scaled }
import ./sight
import ./sniffing { Sniffing }
import ./spread { ColumnName, column_name }
import ./state

// This many columns fit a window 1280 wide, which then has no need of the index.
const columns_that_fit = 5

// The widths of the left-hand page and the columns, and whether there's an index, go by the whole
// bench. So none of them changes as the leaders come and go.
pub view Book() {
  <LeadersSwitch/>
  <div class="steady-gap"></div>
  if not state.all_columns.is_empty() { <ThumbIndex/> }
  <tabs.Panel
    id="columns"
    class="book"
    class.leaders-only={state.is_leaders_only and not state.all_columns.is_empty()}
    style.--columns={state.all_columns.size}
    style.--shown={state.showing.shown.size}
  >
    <div class="pages" on.keyup={sight.follow_the_key(event.key)}>
      <table aria-label="The original hop, and the lots that might replace it">
        <Heads/>
        <Reckoning/>
        <Sniffing/>
        <Particulars/>
        <Scaled/>
      </table>
    </div>
  </tabs.Panel>
}

view LeadersSwitch() {
  live put_away = state.showing.put_away

  <div class="leaders">
    <label>
      <input
        type="checkbox"
        role="switch"
        checked={state.is_leaders_only}
        on.change={state.set_leaders_only(checked)}
      />
      "Leaders only"
    </label>
    if not @put_away.is_empty() {
      // Each has its letter and ink, since the notches and the thumb index still use them.
      <p class="put-away">
        "Put away: "
        for at, column in @put_away {
          <ColumnName column={column} name={column_name(column)}/>
          match @put_away.size - at {
            1 => "."
            2 => " and "
            else => ", "
          }
        }
      </p>
    }
  </div>
}

view ThumbIndex() {
  <div
    class="thumb-index"
    class.spare={state.all_columns.size < columns_that_fit}
    class.just-fits={state.all_columns.size == columns_that_fit}
    on.mount={hear_the_selected_tab(element)}
  >
    <tabs.Tabs
      id="columns"
      aria-label="Turn to a lot"
      items={state.showing.shown.map(column => column.position)}
      selected={facing.position}
      on.select={facing.turn_to(state.all_columns[value].id)}
    >
      view label(position) {
        column = state.all_columns.get(position) else return
        <ColumnName column={column} name={short_name(column.candidate)}/>
        <small>
          match column.standing {
            :wins => "{column.card.total}, the best"
            :tied => "{column.card.total}, tied"
            :behind(_) => "{column.card.total}"
            :short(_) => "can’t cover a batch"
          }
        </small>
      }
    </tabs.Tabs>
  </div>
}

// The tabs only report a new selection, but the book may have been scrolled from the present one.
// They also keep their events from bubbling, so this listens on the way down.
fn hear_the_selected_tab(index: HTMLElement) {
  index.on_click(click => if is_selected(click.target) { turn_again() }, capture: true)
  index.on_keydown(press => if press.key is "Home" | "End" { turn_again() }, capture: true)
}

fn is_selected(target: EventTarget?) -> Bool {
  target?.as<Element>()?.closest("[aria-selected=true]") is not none
}

fn turn_again() { facing.turn_to(state.all_columns[facing.position].id) }
