// The buttons that act on the whole bench.
import icons { Icon }
import widgets/toasts
import ./forms
import ./state

pub view Toolbar() {
  <div class="tools">
    <button
      class="ghost icon"
      aria-label="Undo"
      data-tip="Undo"
      disabled={not state.can_undo}
      on.click={state.go_back()}
    >
      <Icon name={icons.undo_2}/>
    </button>
    <button
      class="ghost icon"
      aria-label="Redo"
      data-tip="Redo"
      disabled={not state.can_redo}
      on.click={state.go_forward()}
    >
      <Icon name={icons.redo_2}/>
    </button>
    <button class="ghost" disabled={state.all_columns.is_empty()} on.click={clear()}>
      "Clear the bench"
    </button>
    <button on.click={forms.open(:blend)}><Icon name={icons.blend}/>"Add a blend"</button>
    <button class="primary" on.click={forms.open(:lot)}>
      <Icon name={icons.plus}/>"Add a lot"
    </button>
  </div>
}

fn clear() {
  has_blends = state.all_columns.any(column => column.candidate is :blend(_))
  state.remove_all_lots()
  toasts.show(
    "Removed every {if has_blends { "lot and blend" } else { "lot" }}. Undo brings them back."
  )
}
