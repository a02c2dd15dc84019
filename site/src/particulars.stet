// The figures from each hop's label. A blend's follow its lots, and can't be written over.
import ./blank { Blank }
import ./entries
import ./figures { dollars, fine_percent, kilos }
import ./spread { Chapter, PartFigure, Row, column_name }
import ./state { change_lot, change_original }

pub view Particulars() {
  <Chapter
    class="particulars"
    numeral="III"
    title="The Particulars"
    note="As they stand on the label. Write over any but a blend’s."
  >
    <Names/>
    <AlphaAcids/>
    <Prices/>
    <Stocks/>
  </Chapter>
}

view Names() {
  <Row label="Name">
    view original() {
      <Blank
        label="Name of the original"
        entry={entries.name}
        held={state.original.name}
        on.enter={change_original(it => it.name = copy value)}
      />
    }
    view cell(column) {
      match column.candidate {
        :lot(sample) => {
          <Blank
            label="Name of {column.label()}"
            lot_id={column.id}
            entry={entries.name}
            held={sample.name}
            on.enter={change_lot(column.id, it => it.name = copy value)}
          />
        }
        :blend(_) => <p class="derived">{column_name(column)}</p>
      }
    }
  </Row>
}

view AlphaAcids() {
  <Row label="Alpha acid">
    view original() {
      <Blank
        label="Alpha acid of the original"
        entry={entries.alpha}
        held={state.original.alpha}
        on.enter={change_original(it => it.alpha = value)}
      />
    }
    view cell(column) {
      match column.candidate {
        :lot(sample) => {
          <Blank
            label="Alpha acid of {column.label()}"
            lot_id={column.id}
            entry={entries.alpha}
            held={sample.alpha}
            on.enter={change_lot(column.id, it => it.alpha = value)}
          />
        }
        :blend(blend) => <p class="derived">"{fine_percent(blend.alpha())}%"</p>
      }
    }
  </Row>
}

view Prices() {
  <Row label="Price">
    view original() {
      <Blank
        label="Price of the original"
        entry={entries.usual_price}
        held={state.original.price}
        on.enter={change_original(it => it.price = value)}
      />
    }
    view cell(column) {
      match column.candidate {
        :lot(sample) => {
          <Blank
            label="Price of {column.label()}"
            lot_id={column.id}
            entry={entries.price}
            held={sample.price}
            on.enter={change_lot(column.id, it => it.price = value)}
          />
        }
        :blend(blend) => {
          <PartFigure part={blend.first} figure="{dollars(blend.first.lot.price)}/kg"/>
          <PartFigure part={blend.second} figure="{dollars(blend.second.lot.price)}/kg"/>
        }
      }
    }
  </Row>
}

view Stocks() {
  <Row label="Stock">
    view original() {
      <p class="figure"><em>"none left"</em></p>
    }
    view cell(column) {
      match column.candidate {
        :lot(sample) => {
          <Blank
            label="Stock of {column.label()}"
            lot_id={column.id}
            entry={entries.stock}
            held={sample.stock}
            on.enter={change_lot(column.id, it => it.stock = value)}
          />
        }
        :blend(blend) => {
          <PartFigure part={blend.first} figure={kilos(blend.first.lot.stock)}/>
          <PartFigure part={blend.second} figure={kilos(blend.second.lot.stock)}/>
        }
      }
    }
  </Row>
}
