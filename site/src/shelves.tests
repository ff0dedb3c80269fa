import ./helpers { words_in, written }
import ./words { sound_of }

test "the shelves hold just the words that fit" {
  shelves =
    shelves_at(words_in("dragon do egg drag dug"), Dialect.american(), Sheet(sound_of("edag")), 1)
  expect shelves.map(shelf => "{shelf.note_count} {written(shelf.words)}")
    == ["3 drag dragon", "1 do"]
}

test "a pair that plays different notes is shelved once, in a spelling that fits" {
  (tune, american, british) = each(
    ("ga", "gray", "gray"),
    ("ge", "grey", "grey"),
    ("da", "donut", "donut"),
    ("dg", "donut", "doughnut"),
    ("aaa", "pajamas", "pyjamas"),
  )
  listed = words_in("gray grey donut doughnut pajamas pyjamas")
  for (dialect, expected) in [(Dialect.american(), american), (Dialect.british(), british)] {
    shelves = shelves_at(listed, dialect, Sheet(sound_of(tune)), 0)
    expect shelves.map(shelf => written(shelf.words)) == [expected]
  }
}
