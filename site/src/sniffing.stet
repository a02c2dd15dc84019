// The brewer's own scores for each hop's aroma.
import page
import ./hops { Note, Score, max_score }
import ./spread { Chapter, Row }
import ./state

pub view Sniffing() {
  <Chapter
    numeral="II"
    title="Rub and Sniff"
    note="From 0, absent, to 5, intense. Too much of a note loses as many marks as too little."
  >
    for note in Note.all {
      usual = state.original.aroma.score(note)
      <Row label={note.label} class="sniffed">
        view original() {
          <ScorePicker
            label="{note.label} of the original"
            score={usual}
            on.pick={state.change_original(it => it.aroma.set_score(note, value))}
          />
        }
        view lot(column) {
          score = column.lot.aroma.score(note)
          <ScorePicker
            label="{note.label} of {column.label()}"
            score={score}
            usual={usual}
            on.pick={state.change_lot(column.id, it => it.aroma.set_score(note, value))}
          />
          <small>{compare(score, usual)}</small>
        }
      </Row>
    }
  </Chapter>
}

// `usual` is the original's score, which is ringed.
pub view ScorePicker(label: Str, score: Score?, usual: Score? = none, on.pick: Score) {
  var group = page.uuid()

  <div class="scores" role="radiogroup" aria-label={label}>
    for choice in 0..=max_score {
      <label class.usual={choice == usual}>
        // Taking the focus finishes an entry, which can move the page. So it waits for the release.
        <input
          type="radio"
          id="score-{@group}-{choice}"
          name="score-{@group}"
          aria-label="{label}: {choice}"
          checked={choice == score}
          on.mousedown.prevent={}
          on.mouseup={Window.focus("score-{@group}-{choice}")}
          on.change={on.pick(choice)}
        />
        <span aria-hidden="true">"{choice}"</span>
      </label>
    }
  </div>
}

fn compare(score: Score, usual: Score) -> Text {
  if score == usual { return "a match" }
  if score > usual { "{score - usual} too much" } else { "{usual - score} too little" }
}
