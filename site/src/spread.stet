// The rows of the open book. It's one table, in which a row's heading and the original's cell are
// the left-hand page, and the columns' cells are the right-hand one.
import ./columns { Column }
import ./facing
import ./finishing { FocusRow }
import ./hops { letter }
import ./names
import ./state

// How many colors the style sheet has for columns.
const ink_count = 8

// A group of rows. Its heading repeats the hops' names, as the running head of a book does.
pub view Chapter(numeral: Str, title: Str, note: Str, children: view(), ...tbody) {
  <tbody ...>
    <tr class="chapter">
      <th class="verso" scope="rowgroup" colspan="2">
        <h2><span>"{numeral}. "</span>{title}</h2>
        <p>{note}</p>
      </th>
      <ColumnCells>
        view cell(column) { <ColumnName column={column} name={column_name(column)}/> }
      </ColumnCells>
    </tr>
    children()
  </tbody>
}

pub view Row(label: Str, original: view(), cell: view(Column), ...FocusRow) {
  <FocusRow ...>
    <th class="verso" scope="row">{label}</th>
    <td class="verso">original()</td>
    <ColumnCells cell={cell}/>
  </FocusRow>
}

pub view ColumnCells(cell: view(Column)) {
  if state.all_columns.is_empty() { <td></td> }
  for column in state.showing.shown {
    <td class={classes_of(column)}>cell(column)</td>
  }
}

// Every cell of a column has these, from its head down.
pub fn classes_of(column: Column) -> HtmlName {
  turned: Literal = if column.position == facing.position { "facing" } else { "" }
  winning: Literal = if column.is_winning() { "winning" } else { "" }
  short: Literal = if column.standing is :short(_) { "short" } else { "" }
  "column ink-{ink_of(column.position)} {turned} {winning} {short}"
}

pub view ColumnName(column: Column, name: Str) {
  <span class="column-name">
    <span class="column-letter ink-{ink_of(column.position)}">{letter(column.position)}</span>
    " {name}"
  </span>
}

pub fn column_name(column: Column) -> Text { names.full_name(column.candidate, state.part_names) }

pub fn ink_of(position: Size) -> Int { position % ink_count + 1 }
