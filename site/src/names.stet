// What each lot and blend is called.
import unicode
import ./candidates { Candidate, unblended }
import ./hops { Lot, letter }

// Such as "lot A" or "blend E".
pub fn label(candidate: Candidate, position: Size) -> Text {
  if candidate is :lot(_) { "lot {letter(position)}" } else { "blend {letter(position)}" }
}

// What each lot is called as a part of a blend.
pub fn part_names(lots: [Lot]) -> List<Text> {
  told_apart(unblended(lots), lots.map(lot => Text(lot.name)))
}

// The name at the head of a column. `parts` comes from `part_names`.
pub fn full_name(candidate: Candidate, parts: [Text]) -> Text {
  match candidate {
    :lot(lot) => lot.name
    :blend(blend) => {
      (first, second) = (parts[blend.first.position], parts[blend.second.position])
      "{10 * blend.first.share}% {first} with {10 * blend.second.share}% {second}"
    }
  }
}

// The name in the thumb index, which only has room for the letters of a blend's lots.
pub fn short_name(candidate: Candidate) -> Text {
  match candidate {
    :lot(lot) => lot.name
    :blend(blend) => {
      [blend.first, blend.second]
        .map(part => "{10 * part.share}% {letter(part.position)}")
        .join(", ")
    }
  }
}

// Two lots may well be of one variety, and two blends of the same lots, and then their letters tell
// them apart. A name that has a lot or a blend in it gets its letter too, or it could point to
// another column.
pub fn told_apart(candidates: [Candidate], names: [Text]) -> List<Text> {
  require names.size == candidates.size
  claim result.size == names.size
  claim every position, own in names {
    result[position] == own or result[position] == "{own} ({label(candidates[position], position)})"
  }

  keys = names.map(name => as_read(name))
  List.filled_by(names.size, position => {
    (name, key) = (names[position], keys[position])
    is_unclear =
      key.contains("(lot ") or key.contains("(blend ") or keys.count(other => other == key) > 1
    if is_unclear { "{name} ({label(candidates[position], position)})" } else { name }
  })
}

// A name without the differences that a reader would miss.
fn as_read(name: Str) -> Text {
  visible = unicode.split_where(name, unicode.is_default_ignorable).join("")
  unicode.name_key(unicode.words(visible).join(" ").replace("’", "'"))
}
