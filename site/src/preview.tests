import ./helpers { word, words_in }
import ./words { sound_of }

test "the forecast follows a word as it's typed" {
  (typed, expected) = each(
    ("s", "Only thumps so far."),
    ("dra", "In tune so far, but not yet a word that the band knows."),
    ("do", "DO covers note 4."),
    ("dragon", "DRAGON covers notes 4 to 6."),
    ("drum", "In tune so far, but not yet a word that the band knows."),
    ("good", "GOOD covers notes 3 to 4, in place of EGG."),
    ("drub", "DRUB plays D B, but here the tune goes D A."),
    ("dragged", "DRAGGED plays D A G G E D, but here the tune goes D A G and then ends."),
  )
  var sheet = Sheet(sound_of("eggdag"))
  expect sheet.place(word("egg"), 0)
  expect forecast(words_in("egg do dragon good"), sheet, typed) == expected
}

test "the preview is where there's room, and not at a cursor where none can be made" {
  var sheet = Sheet(sound_of("gabcab"))
  for (spelling, start) in [("buck", 2), ("go", 0)] { expect sheet.place(word(spelling), start) }
  listed = words_in("about")
  expect sheet.cursor == 1 and Preview.of(sheet, "about")?.start == 4
  expect forecast(listed, sheet, "about") == "ABOUT covers notes 5 to 6."
  sheet.move_to(1)
  expect Preview.of(sheet, "about")?.start == 1
  expect forecast(listed, sheet, "about") == "ABOUT covers notes 2 to 3, in place of BUCK."
}
