import ./words { sound_of, spell_out }

fn wishes_for(tune: Str, homes: [(Str, Int)], new: Str, cursor: Int) -> Wishes {
  var wishes = Wishes { homes: List.filled(tune.size, none), new: sound_of(new), cursor }
  for (sound, at) in homes { wishes.homes[at] = sound_of(sound) }
  wishes
}

fn laid_out(tune: Str, homes: [(Str, Int)], new: Str, cursor: Int) -> Text? {
  slots = try best_layout(sound_of(tune), wishes_for(tune, homes, new, cursor))
  slots.filter_map(slot => slot).map(sound => spell_out(sound).replace(" ", "")).join(" ")
}

test "the new sound goes at the cursor, however many others have to leave home" {
  expect laid_out("abab", [], "ab", 2) == "A B AB"
  expect laid_out("abcabc", [("a", 0), ("b", 1), ("c", 2)], "abc", 0) == "ABC A B C"
}

test "failing that, as many stay at home as can" {
  expect laid_out("ababc", [("a", 0), ("b", 1)], "ab", 4) == "A B AB C"
  expect laid_out("abcab", [("ab", 0)], "bc", 4) == "A BC AB"
}

test "a tie goes to the layout with the longer sound where they first differ" {
  expect laid_out("ababc", [], "ab", 4) == "AB A B C"
  expect laid_out("ababaabc", [("ab", 2)], "aba", 7) == "ABA B A AB C"
}

test "there's no layout if two sounds would have to share a note" {
  expect laid_out("abcab", [("ab", 0), ("ab", 3)], each("d", "a", "ab", "bc", "abcabc"), 2) is none
}

test "one-note sounds add nothing to the search" {
  tune = "eagbagebeabagabageabacbagefeabag"
  var wishes = wishes_for(tune, [("ea", 0), ("ba", 3), ("ge", 5), ("ab", 9)], "ag", 11)
  for at in each(32, 13)..32 { wishes.homes[at] = sound_of(tune[at..at + 1]) }
  search = Search(sound_of(tune), wishes)
  everyone = List.filled_by(search.sounds.size, index => index)
  var known = Known()
  expect search.best_from(0, everyone, edit known) is not none

  // At each note, each of the five longer sounds is either waiting or not.
  expect known.size <= tune.size * 2.pow(5)
}
