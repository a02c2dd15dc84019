// What each candidate comes to once it's scaled to the original's bitterness.
import ./blank { Blank }
import ./blend_parts { PartFigure, part_name }
import ./blending { Batch }
import ./entries
import ./figures { dollars, fine_percent, kilos, plain_percent }
import ./scaling { Cost, usual_cost }
import ./spread { Chapter, Row }
import ./state { change_original }

// More casks than this can't be counted at a glance, so then none are drawn.
const most_casks = 24

pub view Scaled() {
  <Chapter
    numeral="IV"
    title="At Equal Bitterness"
    note="Each lot is scaled to bring the same alpha acid to the kettle, so a weaker hop takes more."
  >
    <Amounts/>
    <Costs/>
    <Batches/>
  </Chapter>
}

view Amounts() {
  <Row label="One batch takes" class="amounts">
    view original() {
      <Blank
        label="Amount of the original in one batch"
        entry={entries.dose}
        held={state.original.dose}
        on.enter={change_original(it => it.dose = value)}
      />
    }
    view cell(column) {
      alpha = match column.candidate {
        :lot(sample) => plain_percent(sample.alpha)
        :blend(blend) => fine_percent(blend.alpha())
      }
      ratio = "{plain_percent(state.original.alpha)} ÷ {alpha}"
      <Figure text={kilos(column.amount)} remark="{kilos(state.original.dose)} × {ratio}"/>
      if column.candidate is :blend(blend) {
        batch = blend.batch(state.original)
        <PartFigure part={blend.first} figure={kilos(batch.first.amount)}/>
        <PartFigure part={blend.second} figure={kilos(batch.second.amount)}/>
      }
    }
  </Row>
}

view Costs() {
  live usual = usual_cost(state.original)

  <Row label="Which costs" class="costs">
    view original() { <p class="figure">{dollars(@usual)}</p> }
    view cell(column) {
      <Figure text={dollars(column.cost)} remark={compare_costs(column.cost, @usual)}/>
      if column.candidate is :blend(blend) {
        batch = blend.batch(state.original)
        <PartFigure part={blend.first} figure={dollars(batch.first.cost)}/>
        <PartFigure part={blend.second} figure={dollars(batch.second.cost)}/>
      }
    }
  </Row>
}

view Batches() {
  live wanted = state.original.batches_wanted

  <Row label="Batches" class="batches">
    view original() {
      <Blank
        label="Batches wanted"
        entry={entries.batches}
        held={state.original.batches_wanted}
        on.enter={change_original(it => it.batches_wanted = value)}
      />
      <small>"until the original is back"</small>
    }
    view cell(column) {
      <Figure
        text="{column.batches.with_commas()} covered"
        remark={
          if column.batches < @wanted { "{@wanted - column.batches} too few" } else { "enough" }
        }
      />
      if @wanted <= most_casks { <Casks wanted={@wanted} covered={column.batches}/> }
      if column.batches < @wanted and column.candidate is :blend(blend) {
        <p class="runs-out">{say_which_runs_out(blend.batch(state.original))}</p>
      }
    }
  </Row>
}

view Figure(text: Str, remark: Str) {
  <p class="figure">{text}</p>
  <small>{remark}</small>
}

// There's a cask for each batch that's wanted, which is full if the candidate covers it.
view Casks(wanted: Int, covered: Size) {
  <div class="casks" aria-hidden="true">
    for batch in 0..wanted {
      <svg viewBox="0 0 16 20" class.full={batch < covered}>
        <path d="M3.5 1h9q4.5 9 0 18h-9q-4.5-9 0-18z"/>
        <path d="M2 5.5h12M2 14.5h12M6.5 1q-1.5 9 0 18M9.5 1q1.5 9 0 18" fill="none"/>
      </svg>
    }
  </div>
}

fn say_which_runs_out(batch: Batch) -> Text {
  names = batch.first_to_run_out().map(portion => part_name(portion.part))
  if names is [only] {
    "{only} runs out first"
  } else {
    "Both {names.join(" and ")} run out together"
  }
}

fn compare_costs(cost: Cost, usual: Cost) -> Text {
  if cost == usual { return "the same as usual" }
  if cost > usual { "{dollars(cost - usual)} more" } else { "{dollars(usual - cost)} less" }
}
