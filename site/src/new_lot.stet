// The form for a new lot. A lot only joins the comparison once all of it is filled in, so that no
// made-up figure can win.
import widgets/dialog
import widgets/toasts
import ./entries { Entry }
import ./facing
import ./hops { Aroma, Lot, Note, Score }
import ./sniffing { ScorePicker }
import ./state
import ./blank

data Form {
  name: Text = "",
  alpha: Text = "",
  price: Text = "",
  stock: Text = "",
  scores: Map<Note, Score> = Map(),
  shows_advice: Bool = false,
}

fn Form.lot(self) -> Lot? {
  Lot {
    name: try entries.name.read(@name),
    alpha: try entries.alpha.read(@alpha),
    price: try entries.price.read(@price),
    stock: try entries.stock.read(@stock),
    aroma: Aroma {
      citrus: try @scores.get(:citrus),
      pine: try @scores.get(:pine),
      fruit: try @scores.get(:fruit),
      earth: try @scores.get(:earth),
    },
  }
}

var is_open = false

// This outlasts the dialog, so that a stray click outside it loses nothing.
var filled = Form {}

pub fn open() { @is_open = true }

fn close_and_clear() { (@is_open, @filled) = (false, Form {}) }

fn submit() {
  @filled.shows_advice = true
  lot = @filled.lot() else return
  state.add_lot(lot)
  toasts.show("{lot.name} is on the bench.")
  close_and_clear()
  if state.lot_columns.last() is some(added) { facing.turn_to(added.id) }
}

pub view NewLotDialog() {
  if @is_open {
    <dialog.Dialog class="new-lot" aria-label="A new lot" on.close={@is_open = false}>
      <form on.submit={submit()}>
        <h2>"A New Lot"</h2>
        <Field label="Name" entry={entries.name} typed={edit @filled.name}/>
        <Field label="Alpha acid" entry={entries.alpha} typed={edit @filled.alpha}/>
        <Field label="Price" entry={entries.price} typed={edit @filled.price}/>
        <Field label="Stock" entry={entries.stock} typed={edit @filled.stock}/>
        <Scores/>
        <footer>
          <button type="button" on.click={close_and_clear()}>"Cancel"</button>
          <button class="primary">"Add to the bench"</button>
        </footer>
      </form>
    </dialog.Dialog>
  }
}

view Field<T: Copy + Owned>(label: Str, entry: Entry<T>, edit typed: Text) {
  live is_wrong = @filled.shows_advice and entry.read(@typed) is none

  <div class="form-row">
    <span>{label}</span>
    <blank.Line
      entry={entry}
      aria-label={label}
      aria-invalid={@is_wrong}
      value={@typed}
      on.input={@typed = value}
    />
    if @is_wrong { <p class="advice" role="alert">{entry.advice}</p> }
  </div>
}

view Scores() {
  <p class="instruction">
    "Rub it, sniff it, and score it from 0, absent, to 5, intense. "
    "The scores of {state.original.name} are ringed."
  </p>
  for note in Note.all {
    score = @filled.scores.get(note)
    <div class="form-row">
      <span>{note.label}</span>
      <ScorePicker
        label={note.label}
        score={score}
        usual={state.original.aroma.score(note)}
        on.pick={@filled.scores[note] = value}
      />
      if @filled.shows_advice and score is none {
        <p class="advice" role="alert">"Pick a score for {note.label.lower_ascii()}."</p>
      }
    </div>
  }
}
