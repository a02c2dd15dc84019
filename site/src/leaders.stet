// Decides which columns "Leaders only" puts away, and in what order the rest stand.
import ./bench { Bench }
import ./candidates { covers_a_batch }
import ./columns { Column, lay_out }

const leading_places = 3

pub data Showing { shown: List<Column>, put_away: List<Column> }

// The ids of the columns that were on show for a bench, from left to right.
pub data Seen { bench: Bench, ids: List<Int> }

// Whether two benches differ in nothing but their scores, figures and shares.
fn has_only_new_entries(before: Bench, after: Bench) -> Bool {
  before.weights == after.weights
    and before.lots.keys() == after.lots.keys()
    and before.blends.keys() == after.blends.keys()
}

// The ids of the columns that keep their places even if they no longer lead, since she may be
// working on one.
pub fn spared(seen: Seen?, bench: Bench) -> List<Int> {
  claim never panics
  claim terminates

  last = seen else return []
  if has_only_new_entries(last.bench, bench) { last.ids } else { [] }
}

// A column that can't cover a batch has no place in the running. It has to stay visible with its
// reason, and if it counted as ahead of the others, three like it could put the winner away.
spec fn is_ahead(one: Column, other: Column) -> Bool {
  one.standing is not :short(_)
    and other.standing is not :short(_)
    and one.card.total > other.card.total
}

spec fn stays(column: Column, all: [Column], spared_ids: [Int]) -> Bool {
  spared_ids.has(column.id) or all.count(other => is_ahead(other, column)) < 3
}

// Spared columns keep their order, and the rest follow them in the order of their letters.
spec fn are_in_order(left: Column, right: Column, spared_ids: [Int]) -> Bool {
  match (spared_ids.find(left.id), spared_ids.find(right.id)) {
    (some(one), some(other)) => one <= other
    (some(_), none) => true
    (none, some(_)) => false
    (none, none) => left.position <= right.position
  }
}

spec fn is_in_order(shown: [Column], spared_ids: [Int]) -> Bool {
  every later in 0..shown.size {
    every earlier in 0..later { are_in_order(shown[earlier], shown[later], spared_ids) }
  }
}

pub fn sift(all: [Column], is_leaders_only: Bool, spared_ids: [Int]) -> Showing {
  // Each column is in just one of the lists, once and unchanged.
  claim if is_leaders_only {
    is_permutation(result.shown, all.filter(column => stays(column, all, spared_ids)))
      and is_in_order(result.shown, spared_ids)
      and result.put_away == all.filter(column => not stays(column, all, spared_ids))
  } else {
    result.shown == all and result.put_away.is_empty()
  }

  claim never panics
  claim terminates

  if not is_leaders_only { return Showing { shown: all, put_away: [] } }
  var shown = all.filter(column => not goes(column, all, spared_ids))
  shown.sort_by(column => (spared_ids.find(column.id) else spared_ids.size, column.position))
  Showing { shown, put_away: all.filter(column => goes(column, all, spared_ids)) }
}

fn goes(column: Column, all: [Column], spared_ids: [Int]) -> Bool {
  claim result == not stays(column, all, spared_ids)

  if column.standing is :short(_) or spared_ids.has(column.id) { return false }
  ahead =
    all.count(other => other.standing is not :short(_) and other.card.total > column.card.total)
  ahead >= leading_places
}

pub proof fn a_stamped_or_short_column_is_never_put_away(
  bench: Bench,
  is_leaders_only: Bool,
  spared_ids: [Int],
) {
  spec all = lay_out(bench)
  spec showing = sift(all, is_leaders_only, spared_ids)
  claim every column in all {
    if column.is_winning() or not covers_a_batch(bench.original, column.candidate) {
      showing.shown.has(column) and not showing.put_away.has(column)
    }
  }
}

// She's never left with an empty book, or shown a choice while one that's as good is out of sight,
// unless an entry has spared that choice.
pub proof fn nothing_as_good_is_put_away(bench: Bench, is_leaders_only: Bool, spared_ids: [Int]) {
  spec showing = sift(lay_out(bench), is_leaders_only, spared_ids)
  claim showing.put_away.is_empty() or showing.shown.any(column => column.is_winning())
  claim every hidden in showing.put_away {
    every column in showing.shown {
      column.standing is :short(_)
        or spared_ids.has(column.id)
        or hidden.card.total < column.card.total
    }
  }

  spec all = lay_out(bench)
  prove if is_leaders_only {
    every column in showing.shown { stays(column, all, spared_ids) }
  }

  prove every hidden in showing.put_away { not stays(hidden, all, spared_ids) }

  // There's a winner if anything is put away, and this keeps it on show.
  a_stamped_or_short_column_is_never_put_away(bench, is_leaders_only, spared_ids)
}

// Whatever she writes in a hop, and however she scores it, every column that was on show still is.
pub proof fn a_score_or_a_figure_puts_nothing_away(
  before: Bench,
  after: Bench,
  is_leaders_only: Bool,
  shown_ids: List<Int>,
) {
  require after.weights == before.weights
  require after.lots.keys() == before.lots.keys() and after.blends.keys() == before.blends.keys()

  spec showing =
    sift(lay_out(after), is_leaders_only, spared(Seen { bench: before, ids: shown_ids }, after))
  claim every id in shown_ids { not showing.put_away.any(column => column.id == id) }
}

// Nor does any of them change places, so her next entry goes to the column that she was working on.
pub proof fn a_score_or_a_figure_moves_no_column(
  before: Bench,
  after: Bench,
  is_leaders_only: Bool,
  seen: Seen?,
) {
  require after.weights == before.weights
  require after.lots.keys() == before.lots.keys() and after.blends.keys() == before.blends.keys()

  spec was = sift(lay_out(before), is_leaders_only, spared(seen, before)).shown
  spec ids = was.map(column => column.id)
  spec is_now =
    sift(lay_out(after), is_leaders_only, spared(Seen { bench: before, ids }, after)).shown
  claim every place, column in was { place < is_now.size and is_now[place].id == column.id }

  no_column_shows_twice(before, is_leaders_only, spared(seen, before))
  no_column_shows_twice(after, is_leaders_only, ids)
  prove every id in ids { lay_out(after).any(column => column.id == id) }
  if is_leaders_only {
    prove every id in ids { is_now.any(column => column.id == id) }
    spared_columns_come_first(is_now, ids, ids.size)
  }
}

pub proof fn no_column_shows_twice(bench: Bench, is_leaders_only: Bool, spared_ids: [Int]) {
  spec all = lay_out(bench)
  spec shown = sift(all, is_leaders_only, spared_ids).shown
  claim shown.all_distinct(column => column.id)

  // No blend has a lot's id, and putting columns away or in order repeats none.
  spec ids = bench.lots.keys() + bench.blends.keys()
  prove every id in bench.blends.keys() { not bench.lots.keys().has(id) }
  prove ids.all_distinct(id => id)
  prove every at, column in all { column.id == ids[at] }
  prove all.all_distinct(column => column.id)
  permutation_distinct(
    shown,
    all.filter(column => stays(column, all, spared_ids)),
    column => column.id,
  )
}

// By induction, the first `count` of them fill the first `count` places.
proof fn spared_columns_come_first(shown: [Column], ids: [Int], count: Size) {
  require is_in_order(shown, ids) and count <= ids.size
  require shown.all_distinct(column => column.id) and ids.all_distinct(id => id)
  require every id in ids { shown.any(column => column.id == id) }
  claim count <= shown.size and every place in 0..count { shown[place].id == ids[place] }

  if count > 0 { spared_columns_come_first(shown, ids, count - 1) }
}

// A new weight, or a column that comes or goes, leaves just the leaders and those that are short.
pub proof fn any_other_change_spares_nothing(seen: Seen, after: Bench) {
  spec (was, is_now) = (lay_out(seen.bench), lay_out(after))
  claim if after.weights != seen.bench.weights
      or is_now.map(column => column.id) != was.map(column => column.id) {
    spared(seen, after).is_empty()
  }
}
