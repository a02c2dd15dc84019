// The figures from each hop's label.
import ./blank { Blank }
import ./entries
import ./spread { Chapter, Row }
import ./state { change_lot, change_original }

pub view Particulars() {
  <Chapter
    numeral="III"
    title="The Particulars"
    note="As they stand on the label. Write over any of them."
  >
    <Names/>
    <AlphaAcids/>
    <Prices/>
    <Stocks/>
  </Chapter>
}

view Names() {
  <Row label="Name">
    view original() {
      <Blank
        label="Name of the original"
        entry={entries.name}
        held={state.original.name}
        on.enter={change_original(it => it.name = copy value)}
      />
    }
    view lot(column) {
      <Blank
        label="Name of {column.label()}"
        entry={entries.name}
        held={column.lot.name}
        on.enter={change_lot(column.id, it => it.name = copy value)}
      />
    }
  </Row>
}

view AlphaAcids() {
  <Row label="Alpha acid">
    view original() {
      <Blank
        label="Alpha acid of the original"
        entry={entries.alpha}
        held={state.original.alpha}
        on.enter={change_original(it => it.alpha = value)}
      />
    }
    view lot(column) {
      <Blank
        label="Alpha acid of {column.label()}"
        entry={entries.alpha}
        held={column.lot.alpha}
        on.enter={change_lot(column.id, it => it.alpha = value)}
      />
    }
  </Row>
}

view Prices() {
  <Row label="Price">
    view original() {
      <Blank
        label="Price of the original"
        entry={entries.usual_price}
        held={state.original.price}
        on.enter={change_original(it => it.price = value)}
      />
    }
    view lot(column) {
      <Blank
        label="Price of {column.label()}"
        entry={entries.price}
        held={column.lot.price}
        on.enter={change_lot(column.id, it => it.price = value)}
      />
    }
  </Row>
}

view Stocks() {
  <Row label="Stock">
    view original() {
      <p class="figure"><em>"none left"</em></p>
    }
    view lot(column) {
      <Blank
        label="Stock of {column.label()}"
        entry={entries.stock}
        held={column.lot.stock}
        on.enter={change_lot(column.id, it => it.stock = value)}
      />
    }
  </Row>
}
