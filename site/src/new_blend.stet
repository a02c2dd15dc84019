// The form for a new blend. It opens on the best one, and changes nothing until it's confirmed.
import ./bench { Pairing }
import ./best { Offer, best_blend, best_lot }
import ./blend_parts { SharePicker, say_which_are_short }
import ./blending { Blend }
import ./forms { FormButtons, FormDialog, FormRow }
import ./hops { letter }
import ./marks { marks_for }
import ./names { full_name }
import ./state

pub view NewBlendDialog() {
  if forms.opened == :blend {
    <FormDialog class="new-blend" aria-label="A new blend" title="A New Blend">
      if state.current.lots.size >= 2 {
        <BlendForm/>
      } else {
        <p class="instruction">"A blend needs two lots on the bench."</p>
        <footer><button type="button" on.click={forms.close()}>"Close"</button></footer>
      }
    </FormDialog>
  }
}

view BlendForm() {
  live found = best_blend(state.original, state.current.lots.values(), state.priorities)
  var chosen = opening_choice(@found)
  live mixed = state.current.mix(@chosen)

  <form on.submit={submit(@chosen)}>
    <p class="instruction">
      if @found is none {
        "No blend covers a batch, but you may still choose one."
      } else {
        "This opened on the best blend at your weights. You may choose another."
      }
    </p>
    <LotPicker label="First lot" id={edit @chosen.first}/>
    <LotPicker label="Second lot" id={edit @chosen.second}/>
    <FormRow label="Shares">
      <SharePicker label="Shares" share={@chosen.share} on.pick={@chosen.share = value}/>
    </FormRow>
    <div class="forecast" role="status">
      if @mixed is some(blend) {
        <BlendForecast blend={blend}/>
        <BestSingleLot/>
      } else if @chosen.first == @chosen.second {
        <p class="advice">"Choose two different lots."</p>
      } else {
        <p class="advice">"A lot that you chose has been removed. Choose another."</p>
      }
    </div>
    <FormButtons can_add={@mixed is not none} on.cancel={forms.close()}/>
  </form>
}

fn opening_choice(found: Offer?) -> Pairing {
  ids = state.current.lots.keys()
  offer = found else return Pairing { first: ids[0], second: ids[1], share: 5 }
  Pairing { first: ids[offer.first], second: ids[offer.second], share: offer.share }
}

fn submit(chosen: Pairing) {
  state.add_blend(chosen)

  // A tab that was frozen may only now have heard that a lot has gone, and then the form says so.
  blend = state.current.mix(chosen) else return
  name = full_name(:blend(blend), state.part_names)
  forms.show_what_was_added(name, state.current.blends.keys().last())
}

view LotPicker(label: Str, edit id: Int) {
  <FormRow label={label}>
    <select aria-label={label} value={edit @id}>
      if not state.current.lots.has(@id) { <option value={@id} disabled>"Removed"</option> }
      for column in state.all_columns {
        :lot(lot) = column.candidate else continue
        <option value={column.id}>"{letter(column.position)}. {lot.name}"</option>
      }
    </select>
  </FormRow>
}

view BlendForecast(blend: Blend) {
  live covered = blend.batch(state.original).covered

  <div class="this-blend">
    <p class="kicker">"This blend"</p>
    <b>"{state.priorities.total(marks_for(state.original, :blend(blend)))}"</b>
    <p>{full_name(:blend(blend), state.part_names)}</p>
    <small>
      if @covered >= 1 {
        "Covers {@covered.with_noun("batch", "batches")}"
      } else {
        "Can’t cover one batch: {say_which_are_short(blend)}"
      }
    </small>
  </div>
}

view BestSingleLot() {
  <div class="single-lot">
    <p class="kicker">"Best single lot"</p>
    if best_lot(state.original, state.current.lots.values(), state.priorities)
        is some((position, total)) {
      <b>"{total}"</b>
      <p>{state.part_names[position]}</p>
    } else {
      <small>"No lot covers a batch by itself"</small>
    }
  </div>
}
