// The rows of the open book. It's one table, in which a row's heading and the original's cell are
// the left-hand page, and the lots' cells are the right-hand one.
import ./blending { Part }
import ./columns { Column }
import ./facing
import ./finishing { FocusRow }
import ./hops { letter }
import ./names
import ./state

// How many colors the style sheet has for lots.
const ink_count = 8

// A group of rows. Its heading repeats the hops' names, as the running head of a book does.
pub view Chapter(numeral: Str, title: Str, note: Str, children: view(), ...tbody) {
  <tbody ...>
    <tr class="chapter">
      <th class="verso" scope="rowgroup" colspan="2">
        <h2><span>"{numeral}. "</span>{title}</h2>
        <p>{note}</p>
      </th>
      <LotCells>
        view cell(column) { <LotName column={column} name={name_of(column)}/> }
      </LotCells>
    </tr>
    children()
  </tbody>
}

pub view Row(label: Str, original: view(), lot: view(Column), ...FocusRow) {
  <FocusRow ...>
    <th class="verso" scope="row">{label}</th>
    <td class="verso">original()</td>
    <LotCells>
      view cell(column) { lot(column) }
    </LotCells>
  </FocusRow>
}

pub view LotCells(cell: view(Column)) {
  if state.lot_columns.is_empty() { <td></td> }
  for column in state.showing.shown {
    <td
      class="lot ink-{ink_of(column.position)}"
      class.facing={column.position == facing.position}
      class.winning={column.is_winning()}
      class.short={column.standing is :short(_)}
    >
      cell(column)
    </td>
  }
}

pub view LotName(column: Column, name: Str) {
  <span class="lot-name">
    <span class="lot-letter ink-{ink_of(column.position)}">{letter(column.position)}</span>
    " {name}"
  </span>
}

// A figure for one of a blend's two lots.
pub view PartFigure(part: Part, figure: Str) {
  <p class="part"><span>"{part_name(part)} "</span><span>{figure}</span></p>
}

pub fn name_of(column: Column) -> Text { names.name_of(column.candidate, state.part_names) }

pub fn part_name(part: Part) -> Text { state.part_names[part.position] }

pub fn ink_of(position: Size) -> Int { position % ink_count + 1 }
