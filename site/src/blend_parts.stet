// How a blend's two lots are shown, in its column and in the form for a new one.
import ./blending { Blend, Part, Share }
import ./figures { kilos }
import ./state

// `share` is the first lot's.
pub view SharePicker(label: Str, share: Share, on.pick: Share) {
  <select class="shares" aria-label={label} value={share} on.change={on.pick(value)}>
    for choice in 1..=9 {
      <option value={choice}>"{10 * choice}% and {100 - 10 * choice}%"</option>
    }
  </select>
}

// A figure for one of a blend's two lots.
pub view PartFigure(part: Part, figure: Str) {
  <p class="part"><span>"{part_name(part)} "</span><span>{figure}</span></p>
}

pub fn say_which_are_short(blend: Blend) -> Text {
  shortages = blend.batch(state.original).shortages()
  shortages.map(it => "{part_name(it.part)} is {kilos(it.missing)} short").join(", and ")
}

pub fn part_name(part: Part) -> Text { state.part_names[part.position] }
