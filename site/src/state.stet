// The bench as it stands, what follows from it, and every way that the page changes it.
import ./columns { lay_out }
import ./contest { find_contenders }
import ./example { example_bench }
import ./marks { Criterion }
import ./verdict { judge }
import ./weights { Weight, Weights }

var current = example_bench()

pub live original = @current.original
pub live priorities = @current.weights
pub live lot_columns = lay_out(@current)
pub live contenders = find_contenders(@original, @current.lots.values())
pub live outcome = judge(@current)

pub fn set_weight(criterion: Criterion, weight: Weight) { @current.set_weight(criterion, weight) }

pub fn set_weights(changed: Weights) { @current.set_weights(changed) }
