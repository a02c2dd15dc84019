// A line in the book to write on.
import browser
import router
import ./columns { Column }
import ./entries { Entry }
import ./lot_figures { LotFigure }
import ./sight
import ./state
import ./warnings { Advice, Field, warn, withdraw }

// An entry counts once it's finished, as finishing.stet describes. If it can't be read, the field
// goes back to the figure that's in use, and a warning says why.
pub view Blank<T: Copy + Owned>(
  label: Str,
  lot_id: Int? = none,
  entry: Entry<T>,
  held: T,
  on.enter: T,
) {
  live field = Field { lot_id, figure: entry.figure }
  var unfinished: Text? = none

  // Going to another window ends an entry, and coming back gives its field the focus again.
  var is_in_another_window = false

  task guard_the_entry {
    run while @unfinished is not none

    on_exit(() => if @unfinished is some(typed) {
      warn(@field, typed, "Its column was put away before you had finished.")
    })

    await router.ask_before_leaving("Leave without finishing this entry?")
  }

  fn finish(typed: Str) {
    @unfinished = none
    withdraw(@field)
    if entry.read(typed) is some(entered) {
      on.enter(entered)
    } else {
      warn(@field, typed, entry.advice)
    }
  }

  <WritingLine
    entry={entry}
    aria-label={label}
    value={@unfinished else entry.write(held)}
    on.focus={if not @is_in_another_window { withdraw(@field) }}
    on.input={
      @unfinished = value
      sight.follow_the_typing()
    }
    on.change={finish(value)}
    on.blur={
      @is_in_another_window = document.active_element?.get_attribute("aria-label") == label
      if @unfinished is not none { finish(value) }
    }
  />
  <Advice field={@field}/>
}

// The field for a figure of the lot in this column. Its label, its warning and its entry all go by
// the column, so they can't be about different lots.
pub view LotBlank<T: Copy + Owned>(column: Column, figure: LotFigure<T>) {
  :lot(lot) = column.candidate else return

  <Blank
    label="{figure.heading} of {column.label()}"
    lot_id={column.id}
    entry={figure.entry}
    held={figure.get(lot)}
    on.enter={state.change_lot(column.id, it => figure.set(edit it, value))}
  />
}

// The field itself, with its unit printed after it. A press on that doesn't take the focus away.
pub view WritingLine<T: Copy + Owned>(entry: Entry<T>, ...input) {
  <label class="blank" on.mousedown.prevent={}>
    <input
      inputmode={if entry.unit is none { "text" } else { "decimal" }}
      autocomplete="off"
      on.mousedown={event.stop_propagation()}
      ...
    />
    if entry.unit is some(unit) { <span>{unit}</span> }
  </label>
}
