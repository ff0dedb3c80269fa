import ./helpers { word, written }
import ./words { sound_of }

fn sheet_with(tune: Str, placed: [(Str, Int)]) -> Sheet {
  var sheet = Sheet(sound_of(tune))
  for (spelling, start) in placed { expect sheet.place(word(spelling), start) }
  sheet
}

test "the lyric is finished only when every note has a word, in whatever order they came" {
  var sheet = sheet_with("baddagegg", [("egg", 6), ("bad", 0)])
  expect sheet.lyric() is none
  expect sheet.open_count() == 3 and sheet.cursor == 3
  expect sheet.place(word("dragon"), 3)
  expect sheet.lyric().map(lyric => written(lyric)) == "bad dragon egg"
}

test "a word that skips a note, or runs off the end, is refused" {
  var sheet = Sheet(sound_of("dabgda"))
  expect not sheet.place(word("dragon"), each(-1, 0, 4, 6))
  expect sheet.words().is_empty()
}

test "a word bumps those that it overlaps, and not its neighbors" {
  var sheet = sheet_with("cbadgef", [("cry", 0), ("bat", 1), ("dog", 3), ("he", 5), ("fly", 6)])
  expect written(sheet.bumped_by(word("admiring"), 2)) == "bat dog"
  expect sheet.place(word("admiring"), 2)
  expect written(sheet.words()) == "cry admiring he fly"
  expect sheet.cursor == 1
}

test "a word goes at the cursor, or else where it bumps least" {
  var sheet = sheet_with("eggceggegg", [("egg", 0)])
  expect sheet.spot_for(word("egg")) == 4
  sheet.move_to(7)
  expect sheet.spot_for(word("egg")) == 7
  expect sheet.spot_for(word("bad")) is none
}

test "any of a word's notes removes it" {
  var sheet = sheet_with("badegg", [("bad", 0), ("egg", 3)])
  sheet.remove(each(3..6))
  expect written(sheet.words()) == "bad" and sheet.cursor == 3
}

test "an open note, or one that isn't in the tune, has no word to remove" {
  var sheet = sheet_with("badegg", [("bad", 0)])
  sheet.remove(each(-1, 3, 5, 6))
  expect sheet == sheet_with("badegg", [("bad", 0)])
}
