import ./helpers { word }
import ./words { Note }

test "the songbook has over 12,000 different words, all in plain lower case" {
  spellings = all_words().map(it => it.spelling)
  expect spellings.size > 12_000
  expect Set.of(spellings).size == spellings.size
  for spelling in spellings { expect spelling.bytes.all(letter => letter is 'a'..='z') }
}

test "it has words with their endings, and doesn't invent a past tense" {
  listed = all_words()
  for spelling in ["cabbage", "dragon", "dragons", "begged", "feeding", "fed", "bigger"] {
    expect listed.has(word(spelling))
  }

  expect not listed.has(word("feeded"))
}

test "each note has a word to itself, so no gap is a dead end" {
  listed = all_words()
  for note in Note.all { expect listed.any(it => it.notes == [note]) }
}

test "the favorites are just those that the vocabulary names" {
  expect Songbook.built_in().favorites().map(it => it.spelling).join(" ")
    == favorite_spellings.words().list().join(" ")
}

test "dopey and cagey take their endings as English spells them" {
  listed = all_words()
  (right, wrong) = each(("dopier", "dopeyer"), ("cagiest", "cageyest"))
  expect listed.has(word(right)) and not listed.has(word(wrong))
}
