import json
import ./example { example_bench, old_friar }

test "a blend is kept with its earlier lot first, whichever was chosen first" {
  var given = example_bench()
  given.add_blend(Pairing { first: 2, second: 1, share: 7 })
  expect given.blends.values() == [Pairing { first: 1, second: 2, share: 3 }]
}

test "a blend can't be of one lot, of a lot that has gone, or of a blend" {
  var given = example_bench()
  given.add_blend(Pairing { first: 1, second: 2, share: 5 })
  for second in [1, 9, 5] { given.add_blend(Pairing { first: 1, second, share: 5 }) }

  expect given.blends.keys() == [5]
  given.add_lot(old_friar)
  expect given.lots.keys() == [1, 2, 3, 4, 6]
}

test "a lot takes its blends with it, and no others" {
  var given = example_bench()
  for (first, second) in [(3, 4), (1, 2), (2, 3), (1, 4)] {
    given.add_blend(Pairing { first, second, share: 5 })
  }

  given.remove_lot(2)
  expect given.blends.keys() == [5, 8]
}

test "a save isn't read if it has a blend that couldn't have been made" {
  var given = example_bench()
  given.add_blend(Pairing { first: 1, second: 2, share: 5 })
  text = json.encode(given)
  expect json.try_decode<Bench>(text) == given
  for (sound, broken) in [
    (`"second":2`, `"second":1`),
    (`"second":2`, `"second":9`),
    (`"share":5`, `"share":10`),
  ] {
    expect json.try_decode<Bench>(text.replace(sound, broken)) is none
  }
}
