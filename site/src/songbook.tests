import codec
import sha256
import test_tabs { css, open_tab }
import ./audio/quiet { QuietSpeaker }
import ./audio/speaker { Speaker }
import ./helpers { word, words_in, written }
import ./page_helpers { jingle }
import ./words { Note }

test "the songbook has over 12,000 different words, all in plain lower case" {
  spellings = all_words().map(it => it.spelling)
  expect spellings.size > 12_000
  expect Set.of(spellings).size == spellings.size
  for spelling in spellings { expect spelling.bytes.all(letter => letter is 'a'..='z') }
}

test "it has words with their endings, and doesn't invent a past tense" {
  listed = all_words()
  for spelling in ["cabbage", "dragon", "dragons", "begged", "feeding", "fed", "bigger"] {
    expect listed.has(word(spelling))
  }

  expect not listed.has(word("feeded"))
}

// Saved sheets need the words, and saved hints need their order. So new words go after these.
test "the first 15,835 words keep their places in the list" {
  expect codec.hex(sha256.sha256(written(all_words()[..15_835])))[..16] == "ffb9df4bdec8d93e"
}

test "it has everyday words, and not just silly ones" {
  listed = all_words()
  everyday = """
    should aced cede fazed threaded welfare warfare affordable credible geared surfaced endings
    leafing administration authority beginnings ceded child commercial consumer cultural democracy
    development difficulty discussion dyes economic emailed environment environmental executive
    generation individual international investment majority management mornings movement national
    participant particularly performance politics population production professional relationship
    religious response responsibility security traditional treatment
    """
  expect words_in(everyday).filter(it => not listed.has(it)) == []
}

test "each note has a word to itself, so no gap is a dead end" {
  listed = all_words()
  for note in Note.all { expect listed.any(it => it.notes == [note]) }
}

test "the favorites are just those that the vocabulary names" {
  expect Songbook.built_in().favorites().map(it => it.spelling).join(" ")
    == favorite_spellings.words().list().join(" ")
}

test "dopey and cagey take their endings as English spells them" {
  listed = all_words()
  (right, wrong) = each(("dopier", "dopeyer"), ("cagiest", "cageyest"))
  expect listed.has(word(right)) and not listed.has(word(wrong))
}

// These end like irregular words, but their regular forms have been read and are right.
const checked_by_hand = """
  belief blouse bonus booth bus caboose cafe carafe chief chorus circus doghouse gaffe genius
  giraffe greenhouse grey gulf house human lighthouse mongoose octopus platypus red virus walrus
  warehouse
  """

// English has rules of its own for words that end in these ways, as in "cavemen", "dying",
// "panicked" and "dopier". Such a word belongs in others.txt, with each of its forms.
test "no word is given the regular endings unless they suit it" {
  (vocabulary, doubtful_ends) = each(
    (nouns, "man fe lf eaf ief is us iz ouse oose ooth child quy"),
    (verbs, "ie oe ye c"),
    (irregular_verbs, "ie oe ye c o"),
    (adjectives, "ey c ful ous ing ed"),
  )
  for spelling in vocabulary.words() {
    if doubtful_ends.words().list().any(end => spelling.ends_with(end)) {
      expect checked_by_hand.words().list().has(spelling)
    }
  }
}

test "the page accepts everyday words, even a British one with the box clear"
    with test_tabs, Speaker = QuietSpeaker {} {
  (number, words, result) = each(
    (72, "CHILD OF BAMBOOZLED ", "3 words, 1 over par."),
    (341, "CAKE CEDED ", "2 words, right on par."),
    (1, "GAS PLOUGHED EARWIG ", "3 words, 1 over par."),
    (79, "A RED WELFARE SHOULD ", "4 words, 2 over par."),
  )
  tab = open_tab(jingle(number))
  tab.type("Your word", words)
  expect tab.texts(css(".result strong")) == [result]
}

test "the page refuses a made-up British spelling, even with the box ticked"
    with test_tabs, Speaker = QuietSpeaker {} {
  tab = open_tab(jingle(79))
  tab.click("British spelling")
  tab.type("Your word", "DOCTOUR ")
  expect tab.texts(css(".remark")) == ["DOCTOUR isn’t in the band’s songbook."]
}
