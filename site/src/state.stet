// The bench as it stands, what follows from it, and every way that the page changes it.
import ./columns { lay_out }
import ./contest { find_contenders }
import ./example { example_bench }
import ./hops { Lot, Original }
import ./marks { Criterion }
import ./verdict { judge }
import ./weights { Weight, Weights }

var current = example_bench()

pub live original = @current.original
pub live priorities = @current.weights
pub live lot_columns = lay_out(@current)
pub live contenders = find_contenders(@original, @current.lots.values())
pub live outcome = judge(@current)

pub fn set_weight(criterion: Criterion, weight: Weight) { @current.set_weight(criterion, weight) }

pub fn set_weights(changed: Weights) { @current.set_weights(changed) }

pub fn change_original(make_change: fn(edit Original)) { make_change(edit @current.original) }

pub fn change_lot(id: Int, make_change: fn(edit Lot)) {
  if edit @current.lots.get(id) is some(lot) { make_change(edit lot) }
}

pub fn add_lot(lot: Lot) { @current.add_lot(lot) }
