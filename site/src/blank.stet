// A line in the book to write on.
import browser
import router
import ./entries { Entry }

// An entry counts once it's finished, so that the verdict never follows a half-typed number. If it
// can't be read, the field goes back to the figure that's in use, and says why.
pub view Blank<T: Copy + Owned>(label: Str, entry: Entry<T>, held: T, on.enter: T) {
  var unfinished: Text? = none
  var refused: Text? = none

  task guard_the_entry {
    run while @unfinished is not none

    await router.ask_before_leaving("Leave without finishing this entry?")
  }

  fn finish(typed: Str) {
    (@unfinished, @refused) = (none, none)
    if entry.read(typed) is some(entered) { on.enter(entered) } else { @refused = typed }
  }

  <Line
    entry={entry}
    aria-label={label}
    value={@unfinished else entry.write(held)}
    on.focus={@refused = none}
    on.input={@unfinished = value}
    on.change={finish(value)}
    on.blur={if @unfinished is not none { finish(value) }}
  />
  if @refused is some(typed) {
    <p class="advice" role="alert">
      if not typed.is_blank() { "“{typed}” wasn’t kept. " }
      {entry.advice}
    </p>
  }
}

// An unfinished entry goes with its column, so a control that may put one away takes the focus
// first. That finishes the entry by the next draw, which `Window.focus` would wait for.
pub fn focus_at_once(id: Str) {
  if document.get_element_by_id(id) is some(control) { control.focus(prevent_scroll: true) }
}

// The field itself, with its unit printed after it.
pub view Line<T: Copy + Owned>(entry: Entry<T>, ...input) {
  <label class="blank">
    <input inputmode={if entry.unit is none { "text" } else { "decimal" }} autocomplete="off" .../>
    if entry.unit is some(unit) { <span>{unit}</span> }
  </label>
}
