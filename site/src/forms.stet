// What the forms for a new lot and a new blend have in common.
import widgets/dialog
import widgets/toasts
import ./facing
import ./state
import ./warnings { Warnings }

pub type Kind = lot | blend

pub var opened: Kind? = none

pub fn open(kind: Kind) { @opened = kind }

pub fn close() { @opened = none }

// A form's last steps, once its lot or blend is on the bench. The switch goes off before the book
// turns, since it might have put the new column away.
pub fn show_what_was_added(name: Str, id: Int?) {
  toasts.show("{name} is on the bench.")
  close()
  state.set_leaders_only(false)
  if id is some(added) { facing.turn_to(added) }
}

// It covers the warnings on the slip, so it shows them itself.
pub view FormDialog(title: Str, children: view(), ...dialog.Dialog) {
  <dialog.Dialog class="form-dialog" on.close={close()} ...>
    <Warnings/>
    <h2>{title}</h2>
    children()
  </dialog.Dialog>
}

pub view FormRow(label: Str, children: view()) {
  <div class="form-row">
    <span>{label}</span>
    children()
  </div>
}

pub view FormButtons(can_add: Bool = true, on.cancel) {
  <footer>
    <button type="button" on.click={on.cancel()}>"Cancel"</button>
    <button class="primary" disabled={not can_add}>"Add to the bench"</button>
  </footer>
}
