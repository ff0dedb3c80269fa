import ./helpers { word, words_in, written }
import ./words { sound_of }

test "each gap gets its own fewest words, which stop short of the player's" {
  var sheet = Sheet(sound_of("dagegg"))
  expect sheet.place(word("get"), 2)
  plan = plan_for(words_in("dragon egg get do a day go"), sheet)
  expect written(plan.lyric) == "day get go go"
  expect plan.gaps.map(gap => "{gap.start}-{gap.end} {written(gap.best)}")
    == ["0-2 day", "4-6 go go"]
}

test "thumps are made out one at a time" {
  expect List.filled_by(4, count => muffled(word("dragon"), made_out: count))
    == ["D·AG··", "DRAG··", "DRAGO·", "DRAGON"]
}

test "the shelves hold just the words that fit" {
  shelves =
    shelves_at(words_in("dragon do egg drag dug"), Dialect.american(), Sheet(sound_of("edag")), 1)
  expect shelves.map(shelf => "{shelf.note_count} {written(shelf.words)}")
    == ["3 drag dragon", "1 do"]
}

test "a pair that plays different notes is shelved once, in a spelling that fits" {
  (tune, american, british) = each(
    ("ga", "gray", "gray"),
    ("ge", "grey", "grey"),
    ("da", "donut", "donut"),
    ("dg", "donut", "doughnut"),
    ("aaa", "pajamas", "pyjamas"),
  )
  listed = words_in("gray grey donut doughnut pajamas pyjamas")
  for (dialect, expected) in [(Dialect.american(), american), (Dialect.british(), british)] {
    shelves = shelves_at(listed, dialect, Sheet(sound_of(tune)), 0)
    expect shelves.map(shelf => written(shelf.words)) == [expected]
  }
}

test "a letter with an accent is one thump" {
  expect muffled(word("café")) == "CAF·" and muffled(word("café"), made_out: 1) == "CAFé"
}
