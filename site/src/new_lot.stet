// The form for a new lot. A lot only joins the comparison once all of it is filled in, so that no
// made-up figure can win.
import json { Json }
import router
import storage
import ./blank { WritingLine }
import ./entries { Entry }
import ./forms { FormButtons, FormDialog, FormRow }
import ./hops { Aroma, Lot, Note, Score }
import ./sniffing { ScorePicker }
import ./state

data Form {
  name: Text = "",
  alpha: Text = "",
  price: Text = "",
  stock: Text = "",
  scores: Map<Note, Score> = Map(),
}

Form is Json

fn Form.lot(self) -> Lot? {
  Lot {
    name: try entries.name.read(@name),
    alpha: try entries.alpha.read(@alpha),
    price: try entries.price.read(@price),
    stock: try entries.stock.read(@stock),
    aroma: Aroma {
      citrus: try @scores.get(:citrus),
      pine: try @scores.get(:pine),
      fruit: try @scores.get(:fruit),
      earth: try @scores.get(:earth),
    },
  }
}

var shows_advice = false

// It's saved as it's filled in, so that a reload or a stray click outside the dialog loses nothing.
live draft = storage.slot("new-lot", Form {})
live filled = @draft.value

task guard_the_form {
  run while @draft.has_failed and @filled != Form {}

  await router.ask_before_leaving("Leave without adding this lot?")
}

fn clear() {
  @shows_advice = false
  @draft.set(Form {})
}

fn cancel() {
  clear()
  forms.close()
}

fn submit() {
  @shows_advice = true
  lot = @filled.lot() else return
  state.add_lot(lot)
  clear()
  forms.show_what_was_added(lot.name, state.current.lots.keys().last())
}

pub view NewLotDialog() {
  if forms.opened == :lot {
    <FormDialog class="new-lot" aria-label="A new lot" title="A New Lot">
      <form on.submit={submit()}>
        <FormField
          label="Name"
          entry={entries.name}
          typed={@filled.name}
          on.write={@draft.change(it => it.name = copy value)}
        />
        <FormField
          label="Alpha acid"
          entry={entries.alpha}
          typed={@filled.alpha}
          on.write={@draft.change(it => it.alpha = copy value)}
        />
        <FormField
          label="Price"
          entry={entries.price}
          typed={@filled.price}
          on.write={@draft.change(it => it.price = copy value)}
        />
        <FormField
          label="Stock"
          entry={entries.stock}
          typed={@filled.stock}
          on.write={@draft.change(it => it.stock = copy value)}
        />
        <Scores/>
        <FormButtons on.cancel={cancel()}/>
      </form>
    </FormDialog>
  }
}

view FormField<T: Copy + Owned>(label: Str, entry: Entry<T>, typed: Str, on.write: Text) {
  live is_wrong = @shows_advice and entry.read(typed) is none

  <FormRow label={label}>
    <WritingLine
      entry={entry}
      aria-label={label}
      aria-invalid={@is_wrong}
      value={typed}
      on.input={on.write(value)}
    />
    if @is_wrong { <p class="advice" role="alert">{entry.advice}</p> }
  </FormRow>
}

view Scores() {
  <p class="instruction">
    "Rub it, sniff it, and score it from 0, absent, to 5, intense. "
    "The scores of {state.original.name} are ringed."
  </p>
  for note in Note.all {
    score = @filled.scores.get(note)
    <FormRow label={note.label}>
      <ScorePicker
        label={note.label}
        score={score}
        usual={state.original.aroma.score(note)}
        on.pick={@draft.change(it => it.scores[note] = value)}
      />
      if @shows_advice and score is none {
        <p class="advice" role="alert">"Pick a score for {note.label.lower_ascii()}."</p>
      }
    </FormRow>
  }
}
