// The brewer's own scores for each hop's aroma.
import page
import ./figures { steps }
import ./finishing { finish_the_entry }
import ./hops { Note, Score, Steps, max_score }
import ./spread { Chapter, Row }
import ./state

pub view Sniffing() {
  <Chapter
    numeral="II"
    title="Rub and Sniff"
    note="From 0, absent, to 5, intense. Too much of a note loses as many marks as too little."
  >
    for note in Note.all {
      usual = state.original.aroma.score(note)
      <Row label={note.label} class="sniffed">
        view original() {
          <ScorePicker
            label="{note.label} of the original"
            score={usual}
            on.pick={state.change_original(it => it.aroma.set_score(note, value))}
          />
        }
        view cell(column) {
          score = column.candidate.score(note)
          if column.candidate is :lot(sample) {
            <ScorePicker
              label="{note.label} of {column.label()}"
              score={sample.aroma.score(note)}
              usual={usual}
              on.pick={state.change_lot(column.id, it => it.aroma.set_score(note, value))}
            />
          } else {
            <p class="averaged">{steps(score)}</p>
          }
          <small>{compare_scores(score, Steps(usual))}</small>
        }
      </Row>
    }
  </Chapter>
}

// `usual` is the original's score, which is ringed.
pub view ScorePicker(label: Str, score: Score?, usual: Score? = none, on.pick: Score) {
  var group = page.uuid()

  <div class="scores" role="radiogroup" aria-label={label}>
    for choice in 0..=max_score {
      <label class.usual={choice == usual}>
        // finishing.stet says why it refuses the focus until it's let go.
        <input
          type="radio"
          id="score-{@group}-{choice}"
          name="score-{@group}"
          aria-label="{label}: {choice}"
          checked={choice == score}
          on.mousedown.prevent={}
          on.mouseup={if choice == score { await finish_the_entry("score-{@group}-{choice}") }}
          on.change={
            await finish_the_entry("score-{@group}-{choice}")
            await on.pick(choice)
          }
        />
        <span aria-hidden="true">"{choice}"</span>
      </label>
    }
  </div>
}

fn compare_scores(score: Steps, usual: Steps) -> Text {
  if score == usual { return "a match" }
  if score > usual {
    "{steps(score - usual)} too much"
  } else {
    "{steps(usual - score)} too little"
  }
}
