import ./helpers { word, words_in, written }

test "each refusal has its own reason, and changes nothing" {
  (typed, reason) = each(
    ("b4d", Refusal.not_letters),
    ("café", Refusal.not_letters),
    ("rhythm", Refusal.all_thumps),
    ("dag", Refusal.not_listed),
    ("bad", Refusal.not_in_tune),
  )
  var sheet = Sheet(sound_of("dag"))
  expect enter(words_in("bad dragon"), edit sheet, typed) == :refused(reason)
  expect sheet == Sheet(sound_of("dag"))
}

test "a covering is accepted even if it's far from the shortest" {
  listed = words_in("dragon do a go")
  var sheet = Sheet(sound_of("dag"))
  expect enter(listed, edit sheet, "go") == :fits(word("go"), 2)
  expect enter(listed, edit sheet, "do") == :fits(word("do"), 0)
  expect enter(listed, edit sheet, "a") == :fits(word("a"), 1)
  expect sheet.lyric().map(lyric => written(lyric)) == "do a go"
}
