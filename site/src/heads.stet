// The top of each column, which names the hop and says where it stands.
import icons { Icon }
import widgets/toasts
import ./blend_parts { SharePicker, say_which_are_short }
import ./columns { Column }
import ./figures { dollars, kilos }
import ./finishing { FocusRow }
import ./forms
import ./hops { Kilos, Note, Steps, letter }
import ./rose { Rose }
import ./scaling { usual_cost }
import ./spread { ColumnCells, classes_of, column_name }
import ./state

// The names have a row of their own, so that a long one moves every drawing down alike.
pub view Heads() {
  <thead>
    <FocusRow>
      <th class="verso" scope="col" colspan="2">
        <p class="kicker">"The original"</p>
        <p class="hop-name">{state.original.name}</p>
      </th>
      for column in state.showing.shown { <ColumnHead column={column}/> }
      if state.all_columns.is_empty() {
        <td class="empty-bench"><p class="hop-name">"The bench is clear."</p></td>
      }
    </FocusRow>
    <FocusRow class="portraits">
      <td class="verso" colspan="2">
        <Rose scores={Note.all.map(note => Steps(state.original.aroma.score(note)))}/>
        <p class="per-batch">
          "{kilos(state.original.dose)} a batch, for {dollars(usual_cost(state.original))}"
        </p>
        <p class="standing">"Run out. Its aroma is traced in dashes over each lot’s."</p>
      </td>
      if state.all_columns.is_empty() {
        <EmptyBench/>
      } else {
        <ColumnCells>
          view cell(column) { <Portrait column={column}/> }
        </ColumnCells>
      }
    </FocusRow>
  </thead>
}

view ColumnHead(column: Column) {
  <th
    id="column-{column.id}"
    scope="col"
    class={classes_of(column)}
    class.blend={column.candidate is :blend(_)}
  >
    <RemoveButton column={column}/>
    <p class="kicker">
      "{if column.candidate is :lot(_) { "Lot" } else { "Blend" }} {letter(column.position)}"
    </p>
    <p class="hop-name">{column_name(column)}</p>
    if column.candidate is :blend(blend) {
      <SharePicker
        label="Shares of {column.label()}"
        share={blend.first.share}
        on.pick={state.set_share(column.id, value)}
      />
    }
  </th>
}

view Portrait(column: Column) {
  <Rose scores={Note.all.map(note => column.candidate.score(note))} usual={state.original.aroma}/>
  <p class="per-batch">"{kilos(column.amount)} a batch, for {dollars(column.cost)}"</p>
  <p class="standing">
    match column.standing {
      :wins => <strong class="stamp">"Best stand-in"</strong>
      :tied => <strong class="stamp">"Tied for first"</strong>
      :behind(points) => "{points} points behind"
      :short(missing) => {
        <strong>"Can’t cover one batch: "</strong>
        {why_short(column, missing)}
      }
    }
  </p>
}

fn why_short(column: Column, missing: Kilos) -> Text {
  match column.candidate {
    :lot(lot) => "its {kilos(lot.stock)} is {kilos(missing)} short"
    :blend(blend) => say_which_are_short(blend)
  }
}

view RemoveButton(column: Column) {
  fn remove() {
    name = column_name(column)
    var blends_gone = 0
    match column.candidate {
      :lot(_) => blends_gone = state.remove_lot(column.id)
      :blend(_) => state.remove_blend(column.id)
    }

    toasts.show(match blends_gone {
      0 => "Removed {name}. Undo brings it back."
      1 => "Removed {name} and its blend. Undo brings both back."
      else => "Removed {name} and its {blends_gone} blends. Undo brings them all back."
    })
  }

  <button
    class="ghost icon small remove"
    aria-label="Remove {column.label()}"
    data-tip={if column.candidate is :lot(_) { "Remove this lot" } else { "Remove this blend" }}
    on.click={remove()}
  >
    <Icon name={icons.x}/>
  </button>
}

view EmptyBench() {
  fn restore() {
    name = state.original.name
    toasts.show("The example has replaced {name} and your weights. Undo brings them back.")
    state.restore_example()
  }

  <td class="empty-bench">
    <p class="instruction">
      "Write your own hop over the original, in parts II to IV below. Then add each sample."
    </p>
    <div class="row">
      <button class="primary" on.click={forms.open(:lot)}>"Add the first lot"</button>
      <button class="ghost" on.click={restore()}>"Bring back the example"</button>
    </div>
  </td>
}
