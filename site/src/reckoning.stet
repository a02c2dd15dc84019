// Each lot's total, with its contributions beneath it. A weight faces the row that it multiplies.
import ./marks { Criterion }
import ./spread { Chapter, Row }
import ./state
import ./weights { Contribution, max_weight }

pub view Reckoning() {
  <Chapter
    numeral="I"
    title="The Reckoning"
    note="Each mark out of ten, times the weight you give it."
  >
    <Row label="Total" class="total">
      view original() {
        <em>"out of a possible {state.priorities.best_possible()}"</em>
      }
      view lot(column) { <b>"{column.card.total}"</b> }
    </Row>
    for at, criterion in Criterion.all key criterion {
      <Row label={criterion.label} class="contribution">
        view original() { <WeightSlider criterion={criterion}/> }
        view lot(column) { <Line line={column.card.lines[at]}/> }
      </Row>
    }
  </Chapter>
}

view WeightSlider(criterion: Criterion) {
  live weight = state.priorities.of(criterion)

  <div class="weight">
    <input
      type="range"
      aria-label="{criterion.label} weight"
      min="0"
      max={max_weight}
      value={@weight}
      on.input={state.set_weight(criterion, value)}
    />
    <span class="multiplier" aria-hidden="true">"× {@weight}"</span>
  </div>
}

// A line can earn at most 100 points, so they're also its bar's length as a percentage.
view Line(line: Contribution) {
  <p class="line">
    <span class="working">"{line.mark} × {line.weight}"</span>
    <span class="sr-only">" = "</span>
    <span class="points">"{line.points}"</span>
  </p>
  <div class="bar"><div style.width="{F64(line.points)}%"></div></div>
}
