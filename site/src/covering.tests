import ./helpers { word, words_in, written }
import ./words { sound_of }

fn best(listed: Str, tune: Str) -> Text? {
  written(try fewest_words(words_in(listed), sound_of(tune)))
}

test "a word fits only where all of its notes come in a row" {
  expect fits(word("dragon"), sound_of("cdag"), 1)
  expect not fits(word("dragon"), sound_of("cdag"), each(-1, 0, 2, 4))
  expect not fits(word("dragon"), sound_of("dacg"), 0)
  expect not fits(word("dragon"), sound_of("dg"), 0)
}

test "the longest first word isn't always the best" {
  expect best("cab a do go he cat badge", "cabadge") == "cat badge"
}

test "a word may be used twice, and a tie goes to the one that's listed first" {
  expect best("dragon drag", "dagdag") == "dragon dragon"
}

test "a tune that the words can't cover has no par, and silence needs no words" {
  expect best("cab bed", "cabed") is none
  expect best("cab", "") == ""
}
