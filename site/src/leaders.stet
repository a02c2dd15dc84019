// Decides which columns "Leaders only" puts away.
import ./bench { Bench }
import ./candidates { covers_a_batch }
import ./columns { Column, lay_out }

const leading_places = 3

pub data Showing { shown: List<Column>, put_away: List<Column> }

// A column that can't cover a batch has no place in the running. It has to stay visible with its
// reason, and if it counted as ahead of the others, three like it could put the winner away.
spec fn is_ahead(one: Column, other: Column) -> Bool {
  one.standing is not :short(_)
    and other.standing is not :short(_)
    and one.card.total > other.card.total
}

spec fn stays(column: Column, all: [Column]) -> Bool {
  all.count(other => is_ahead(other, column)) < 3
}

pub fn sift(all: [Column], is_leaders_only: Bool) -> Showing {
  // Each column is in just one of the lists, unchanged and in its order.
  claim if is_leaders_only {
    result.shown == all.filter(column => stays(column, all))
      and result.put_away == all.filter(column => not stays(column, all))
  } else {
    result.shown == all and result.put_away.is_empty()
  }

  claim never panics
  claim terminates

  if not is_leaders_only { return Showing { shown: all, put_away: [] } }
  Showing {
    shown: all.filter(column => not is_outrun(column, all)),
    put_away: all.filter(column => is_outrun(column, all)),
  }
}

fn is_outrun(column: Column, all: [Column]) -> Bool {
  if column.standing is :short(_) { return false }
  ahead =
    all.count(other => other.standing is not :short(_) and other.card.total > column.card.total)
  ahead >= leading_places
}

pub proof fn a_stamped_or_short_column_is_never_put_away(bench: Bench, is_leaders_only: Bool) {
  spec all = lay_out(bench)
  spec showing = sift(all, is_leaders_only)
  claim every column in all {
    if column.is_winning() or not covers_a_batch(bench.original, column.candidate) {
      showing.shown.has(column) and not showing.put_away.has(column)
    }
  }
}

// She's never left with an empty book, or shown a choice while one that's as good is out of sight.
pub proof fn nothing_as_good_is_put_away(bench: Bench, is_leaders_only: Bool) {
  spec showing = sift(lay_out(bench), is_leaders_only)
  claim showing.put_away.is_empty() or showing.shown.any(column => column.is_winning())
  claim every hidden in showing.put_away {
    every column in showing.shown {
      column.standing is :short(_) or hidden.card.total < column.card.total
    }
  }
}
