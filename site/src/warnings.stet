// The entries that weren't kept. A field may be put away, turned from or scrolled past, so each
// warning is held here, and shown above the slip as well as under its field.
import icons { Icon }
import ./state

// `lot_id` is none for a field of the original's.
pub data Field { lot_id: Int?, figure: Text }

data Warning { key field: Field, typed: Text, advice: Text }

// The newest is first, so that it's in sight however many there are.
var warnings: List<Warning> = []

// They go for good, since bringing back the example would use the same ids again.
task forget_removed_lots {
  restart on state.current.lots.keys(), @warnings.size

  @warnings.retain(warning => hop_name(warning.field) is not none)
}

pub fn warn(field: Field, typed: Str, advice: Str) {
  withdraw(field)
  @warnings.insert(0, Warning { field, typed, advice })
}

pub fn withdraw(field: Field) { @warnings.retain(warning => warning.field != field) }

pub view Advice(field: Field) {
  if @warnings.first_where(warning => warning.field == field) is some(warning) {
    <p class="advice">
      if not warning.typed.is_blank() { "“{warning.typed}” wasn’t kept. " }
      {warning.advice}
    </p>
  }
}

pub view Warnings() {
  if not @warnings.is_empty() {
    <div class="warnings">
      for warning in @warnings {
        hop = hop_name(warning.field) else continue
        figure = "{hop}’s {warning.field.figure}"
        <div>
          <p role="alert">
            if warning.typed.is_blank() { "A blank" } else { "“{warning.typed}”" }
            " wasn’t kept as {figure}. {warning.advice}"
          </p>
          <button
            class="ghost icon small"
            aria-label="Dismiss the warning about {figure}"
            on.click={withdraw(warning.field)}
          >
            <Icon name={icons.x}/>
          </button>
        </div>
      }
    </div>
  }
}

fn hop_name(field: Field) -> Text? {
  id = field.lot_id else return Text(state.original.name)
  state.part_names[try state.current.lots.keys().find(id)]
}
