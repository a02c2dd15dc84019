// The bench as it stands, what follows from it, and every way that the page changes it.
import storage
import ./bench { Bench }
import ./columns { lay_out }
import ./contest { find_contenders }
import ./example { example_bench }
import ./hops { Lot, Original }
import ./marks { Criterion }
import ./verdict { judge }
import ./weights { Weight, Weights }

live saved = storage.slot("stand-in-hop", example_bench())
live current = @saved.value

pub live is_save_unreadable = @saved.is_unreadable
pub live original = @current.original
pub live priorities = @current.weights
pub live lot_columns = lay_out(@current)
pub live contenders = find_contenders(@original, @current.lots.values())
pub live outcome = judge(@current)

pub fn set_weight(criterion: Criterion, weight: Weight) {
  @saved.change(it => it.set_weight(criterion, weight))
}

pub fn set_weights(changed: Weights) { @saved.change(it => it.set_weights(changed)) }

pub fn change_original(make_change: pure fn(edit Original)) {
  @saved.change(it => make_change(edit it.original))
}

// Another tab may have removed the lot, and then nothing happens.
pub fn change_lot(id: Int, make_change: pure fn(edit Lot)) {
  @saved.change(it => if edit it.lots.get(id) is some(lot) { make_change(edit lot) })
}

pub fn add_lot(lot: Lot) { @saved.change(it => it.add_lot(lot)) }
