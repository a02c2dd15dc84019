// The buttons that act on the whole bench.
import icons { Icon }
import ./new_lot
import ./state

pub view Toolbar() {
  <div class="tools">
    <button
      class="ghost icon"
      aria-label="Undo"
      data-tip="Undo"
      disabled={not state.can_undo}
      on.click={state.go_back()}
    >
      <Icon name={icons.undo_2}/>
    </button>
    <button
      class="ghost icon"
      aria-label="Redo"
      data-tip="Redo"
      disabled={not state.can_redo}
      on.click={state.go_forward()}
    >
      <Icon name={icons.redo_2}/>
    </button>
    <button class="primary" on.click={new_lot.open()}><Icon name={icons.plus}/>"Add a lot"</button>
  </div>
}
