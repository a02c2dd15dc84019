// The bench as it stands, what follows from it, and every way that the page changes it.
import router
import storage
import extra/undo { History }
import ./bench { Bench, Pairing }
import ./blending { Share }
import ./columns { lay_out }
import ./contest { find_contenders }
import ./example { example_bench }
import ./facing { Bookmark }
import ./hops { Lot, Original }
import ./leaders { Seen, Showing, sift, spared }
import ./marks { Criterion }
import ./names
import ./verdict { judge }
import ./weights { Weight, Weights }

var history = History<Bench>.new()

// What's remembered of a slider's drag. All of it is one step to undo, or is taken back if it turns
// out to be a scroll.
data Drag {
  // Where the book was turned as the slider was pressed.
  bookmark: Bookmark = Bookmark {},

  // The bench, and the columns on show, before the slider first moved. The bench is none until it
  // has, and again once the drag is over.
  bench: Bench? = none,
  shown_ids: List<Int> = [],
}

var drag = Drag {}

// It's no part of the bench, so it isn't saved, shared between tabs or undone.
pub var is_leaders_only = false

// The columns that were chosen after the last change. They can't be worked out from the bench
// alone, since an entry spares whatever was on show before it. Only `choose_columns` writes this.
var seen: Seen? = none

live saved = storage.slot("stand-in-hop", example_bench(), on.outside_change: follow_another_tab())

pub live current = @saved.value
pub live is_save_unreadable = @saved.is_unreadable
pub live original = @current.original
pub live priorities = @current.weights
pub live all_columns = lay_out(@current)
pub live showing = showing_after(@seen)
pub live part_names = names.part_names(@current.lots.values())
pub live contenders = find_contenders(@original, @current.candidates())
pub live outcome = judge(@current)
pub live can_undo = @history.can_undo()
pub live can_redo = @history.can_redo()

task guard_the_bench {
  run while @saved.has_failed

  await router.ask_before_leaving("Leave without saving the bench?")
}

pub fn set_leaders_only(is_on: Bool) {
  @is_leaders_only = is_on
  choose_columns(none)
}

pub fn begin_drag() { @drag.bookmark = facing.bookmark() }

// The keys slide a weight too, with no press to begin it.
pub fn slide(criterion: Criterion, weight: Weight) {
  ids = shown_ids(@showing)
  before = save(it => it.set_weight(criterion, weight))
  choose_columns(@seen)
  if @drag.bench is none { (@drag.bench, @drag.shown_ids) = (before, ids) }
}

// A slider that's let go where it began reports no change, so any other change calls this first.
pub fn end_drag() {
  if @drag.bench.take() is some(before) { record_step(before) }
}

// A slider jumps to a finger as it lands, before the browser knows whether it's there to scroll.
// That may have put columns away and turned the book, so those go back with the weight.
pub fn cancel_drag() {
  if @drag.bench.take() is some(before) {
    restore(before, Seen { bench: before, ids: @drag.shown_ids })
  }

  facing.turn_back(@drag.bookmark)
}

pub fn set_weights(changed: Weights) { change(it => it.set_weights(changed)) }

pub fn change_original(make_change: pure fn(edit Original)) {
  change(it => make_change(edit it.original))
}

// Another tab may have removed the lot, and then nothing happens.
pub fn change_lot(id: Int, make_change: pure fn(edit Lot)) {
  change(it => if edit it.lots.get(id) is some(lot) { make_change(edit lot) })
}

// Its id comes from the clock, so that it's never that of a removed lot which another tab still
// shows.
pub fn add_lot(lot: Lot) {
  now = Clock.now().ms()
  change(it => it.add_lot(lot, least_id: now))
}

// Returns how many blends went with it, which includes any that this tab hadn't heard of.
pub fn remove_lot(id: Int) -> Size {
  before = change(it => it.remove_lot(id))
  before.blends.count((_, pairing) => pairing.uses(id))
}

pub fn add_blend(pairing: Pairing) {
  now = Clock.now().ms()
  change(it => it.add_blend(pairing, least_id: now))
}

pub fn set_share(id: Int, share: Share) { change(it => it.set_share(id, share)) }

pub fn remove_blend(id: Int) { change(it => it.remove_blend(id)) }

pub fn remove_all_lots() { change(it => it.clear()) }

pub fn restore_example() { change(it => it = example_bench()) }

pub fn go_back() {
  end_drag()
  var restored = copy @current
  if @history.undo(edit restored) { restore(restored, none) }
}

pub fn go_forward() {
  end_drag()
  var restored = copy @current
  if @history.redo(edit restored) { restore(restored, none) }
}

// If this tab has missed another's save, that save stays, since restoring would erase it.
fn restore(restored: Bench, as_seen: Seen?) {
  shown = copy @current
  _ = save(it => if it == shown { it = restored })
  choose_columns(as_seen)
}

// Makes a change as one step to undo, and returns the bench that it was made to.
fn change(make_change: pure fn(edit Bench)) -> ignorable Bench {
  end_drag()
  before = save(make_change)
  choose_columns(@seen)
  record_step(before)
  before
}

fn record_step(take before: Bench) {
  if @current != before { @history.record(before) }
}

// Returns the bench that the change was made to. That isn't the one on show if this tab missed
// another's save, as it can while it's frozen.
fn save(make_change: pure fn(edit Bench)) -> Bench {
  shown = copy @current
  before = @saved.change(it => {
    found = copy it
    make_change(edit it)
    found
  })

  if before != shown { forget_history() }
  before
}

fn follow_another_tab() {
  forget_history()
  choose_columns(@seen)
}

// Every change to the bench or the switch is followed by this, which reads them as they now stand.
// If only entries have changed since `last`, its columns keep their places. Undo, Redo and the
// switch pass none, which leaves just the leaders.
fn choose_columns(last: Seen?) {
  @seen = Seen { bench: @current, ids: shown_ids(showing_after(last)) }
}

fn showing_after(last: Seen?) -> Showing {
  sift(@all_columns, @is_leaders_only, spared(last, @current))
}

fn shown_ids(showing: Showing) -> List<Int> { showing.shown.map(column => column.id) }

// Once another tab has changed the bench, undoing here would erase that tab's work.
fn forget_history() {
  @history.clear()
  @drag.bench = none
}
