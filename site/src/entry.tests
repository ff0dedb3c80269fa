import random
import ./helpers { word, words_in, written }

test "each refusal has its own reason, and changes nothing" {
  (typed, reason) = each(
    ("b4d", Refusal.not_letters),
    ("café", Refusal.not_letters),
    ("rhythm", Refusal.all_thumps),
    ("dag", Refusal.not_listed),
    ("bad", Refusal.not_in_tune),
  )
  var sheet = Sheet(sound_of("dag"))
  expect enter(words_in("bad dragon"), edit sheet, typed) == :refused(reason)
  expect sheet == Sheet(sound_of("dag"))
}

test "a covering is accepted even if it's far from the shortest" {
  listed = words_in("dragon do a go")
  var sheet = Sheet(sound_of("dag"))
  expect enter(listed, edit sheet, "go") == :fits(word("go"), 2)
  expect enter(listed, edit sheet, "do") == :fits(word("do"), 0)
  expect enter(listed, edit sheet, "a") == :fits(word("a"), 1)
  expect sheet.lyric().map(lyric => written(lyric)) == "do a go"
}

// These have only three notes between them, so most fit in several places, and some sound alike.
const crowded = "a an be he by bee baa ear tea able bean baba abbey"

test "a covering's words finish the lyric in any order, wherever the cursor starts" (seed: u32) {
  listed = words_in(crowded)
  var rng = random.new(seed)
  covering = List.filled_by(1 + rng.below(12), _ => listed[rng.below(listed.size)])
  var sheet = Sheet(covering.flat_map(it => it.notes)), typed = copy covering
  if rng.below(2) == 0 { sheet.move_to(rng.below(sheet.tune.size)) }
  rng.shuffle(edit typed)
  for next in typed {
    expect enter(listed, edit sheet, next.spelling) is :fits(_, _)
  }

  expect sheet.lyric()?.sorted_by(it => it.spelling) == covering.sorted_by(it => it.spelling)
}
