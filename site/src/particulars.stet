// The figures from each hop's label. A blend's follow its lots, and can't be written over.
import ./blank { Blank, LotBlank }
import ./blend_parts { PartFigure }
import ./blending { Blend }
import ./entries
import ./figures { dollars, fine_percent, kilos }
import ./lot_figures { LotFigure }
import ./names { full_name }
import ./spread { Chapter, Row }
import ./state { change_original }

pub view Particulars() {
  <Chapter
    class="particulars"
    numeral="III"
    title="The Particulars"
    note="As they stand on the label. Write over any but a blend’s."
  >
    <Particular figure={lot_figures.name}>
      view original() {
        <Blank
          label="Name of the original"
          entry={entries.name}
          held={state.original.name}
          on.enter={change_original(it => it.name = copy value)}
        />
      }
      view blended(blend) {
        <p class="derived">{full_name(:blend(blend), state.part_names)}</p>
      }
    </Particular>
    <Particular figure={lot_figures.alpha}>
      view original() {
        <Blank
          label="Alpha acid of the original"
          entry={entries.alpha}
          held={state.original.alpha}
          on.enter={change_original(it => it.alpha = value)}
        />
      }
      view blended(blend) { <p class="derived">"{fine_percent(blend.alpha())}%"</p> }
    </Particular>
    <Particular figure={lot_figures.price}>
      view original() {
        <Blank
          label="Price of the original"
          entry={entries.usual_price}
          held={state.original.price}
          on.enter={change_original(it => it.price = value)}
        />
      }
      view blended(blend) {
        <PartFigure part={blend.first} figure="{dollars(blend.first.lot.price)}/kg"/>
        <PartFigure part={blend.second} figure="{dollars(blend.second.lot.price)}/kg"/>
      }
    </Particular>
    <Particular figure={lot_figures.stock}>
      view original() {
        <p class="figure"><em>"none left"</em></p>
      }
      view blended(blend) {
        <PartFigure part={blend.first} figure={kilos(blend.first.lot.stock)}/>
        <PartFigure part={blend.second} figure={kilos(blend.second.lot.stock)}/>
      }
    </Particular>
  </Chapter>
}

// A row in which every lot has a field for one figure.
view Particular<T: Copy + Owned>(figure: LotFigure<T>, original: view(), blended: view(Blend)) {
  <Row label={figure.heading} original={original}>
    view cell(column) {
      match column.candidate {
        :lot(_) => <LotBlank column={column} figure={figure}/>
        :blend(blend) => blended(blend)
      }
    }
  </Row>
}
