// Each column's total, with its contributions beneath it. A weight faces the row that it
// multiplies.
import ./contest { winners_along }
import ./finishing
import ./hops { letter }
import ./marks { Criterion }
import ./spread { Chapter, Row, ink_of }
import ./state
import ./weights { Contribution, max_weight }

pub view Reckoning() {
  <Chapter
    numeral="I"
    title="The Reckoning"
    note="Marks out of ten, times your weights. Slide one: each notch shows which lot would win there."
  >
    <Row label="Total" class="total">
      view original() {
        <em>"out of a possible {state.priorities.best_possible()}"</em>
      }
      view cell(column) { <b>"{column.card.total}"</b> }
    </Row>
    for at, criterion in Criterion.all key criterion {
      <Row label={criterion.label} class="contribution">
        view original() { <WeightSlider criterion={criterion}/> }
        view cell(column) { <ContributionLine line={column.card.lines[at]}/> }
      </Row>
    }
  </Chapter>
}

view WeightSlider(criterion: Criterion) {
  live weight = state.priorities.of(criterion)

  fn take_hold() {
    finishing.press_slider("weight-{criterion.name}")
    state.begin_drag()
  }

  <div class="weight">
    <Track criterion={criterion}/>
    <input
      type="range"
      id="weight-{criterion.name}"
      aria-label="{criterion.label} weight"
      min="0"
      max={max_weight}
      value={@weight}
      on.input={state.slide(criterion, value)}
      on.change={state.end_drag()}
      on.pointerdown={take_hold()}
      on.pointerup={finishing.lift_from_slider("weight-{criterion.name}")}
      on.pointercancel={state.cancel_drag()}
    />
    <span class="multiplier" aria-hidden="true">"× {@weight}"</span>
  </div>
}

// Each notch is in the ink of the column that would win there, and a letter marks where that
// changes.
view Track(criterion: Criterion) {
  live notches = winners_along(state.contenders, state.priorities, criterion)

  <div class="track" aria-hidden="true" data-criterion={criterion.name}>
    for weight, winner in @notches key weight {
      is_new = weight == 0 or @notches[weight - 1] != winner
      if winner is some(position) {
        <span class="ink-{ink_of(position)}">
          if is_new { {letter(position)} }
        </span>
      } else {
        <span class="undecided">
          if is_new and not state.contenders.is_empty() { "=" }
        </span>
      }
    }
  </div>
}

// A line can earn at most 100 points, so they're also its bar's length as a percentage.
view ContributionLine(line: Contribution) {
  <p class="line">
    <span class="working">"{line.mark} × {line.weight}"</span>
    <span class="sr-only">" = "</span>
    <span class="points">"{line.points}"</span>
  </p>
  <div class="bar"><div style.width="{F64(line.points)}%"></div></div>
}
