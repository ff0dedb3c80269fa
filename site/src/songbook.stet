// The built-in list of words.
import ./endings { with_ending, with_ing, with_s }
import ./words { Word }

const favorite_spellings: Str = embed "vocabulary/favorites.txt"
const nouns: Str = embed "vocabulary/nouns.txt"
const verbs: Str = embed "vocabulary/verbs.txt"
const adjectives: Str = embed "vocabulary/adjectives.txt"

// These take "s" and "ing". Their past tenses are among the others, which take no endings.
const irregular_verbs: Str = embed "vocabulary/irregular_verbs.txt"
const others: Str = embed "vocabulary/others.txt"

// Every word that counts. Hints and par lyrics prefer the earlier ones, so the favorites come
// first, and plain forms come before those with endings.
pub data Songbook { words: List<Word>, favorite_count: Size }

// The silliest words, from which the band writes its tunes.
pub fn Songbook.favorites(self) -> [Word] { @words[..@favorite_count] }

// This isn't a constant, since the vocabulary is much smaller to download than the list it makes.
pub fn Songbook.built_in() -> Songbook {
  Songbook { words: all_words(), favorite_count: favorite_spellings.words().list().size }
}

fn all_words() -> List<Word> {
  var spellings = Set<Text>()
  for text in [favorite_spellings, nouns, verbs, irregular_verbs, adjectives, others] {
    for spelling in text.words() { spellings.add(spelling) }
  }

  for spelling in with_endings() { spellings.add(spelling) }

  var listed = List<Word>()
  for spelling in spellings {
    if Word.of(spelling) is some(word) { listed.push(word) }
  }

  listed
}

fn with_endings() -> List<Text> {
  var forms = List<Text>()
  for noun in nouns.words() { forms.push(with_s(noun)) }
  for verb in verbs.words() {
    forms.extend([with_s(verb), with_ing(verb), with_ending(verb, "ed")])
  }

  for verb in irregular_verbs.words() { forms.extend([with_s(verb), with_ing(verb)]) }
  for adjective in adjectives.words() {
    forms.extend([with_ending(adjective, "er"), with_ending(adjective, "est")])
  }

  forms
}
