// The built-in list of words.
import ./covering { fits, is_shortlist_of }
import ./endings { with_ending, with_ing, with_s }
import ./words { Note, Word }

const favorite_spellings: Str = embed "vocabulary/favorites.txt"
const nouns: Str = embed "vocabulary/nouns.txt"
const verbs: Str = embed "vocabulary/verbs.txt"
const adjectives: Str = embed "vocabulary/adjectives.txt"

// These take "s" and "ing". Their past tenses are among the others, which take no endings.
const irregular_verbs: Str = embed "vocabulary/irregular_verbs.txt"
const others: Str = embed "vocabulary/others.txt"

// These take no endings either. Listens are saved under the hinted word, so a new word goes after
// all the old ones, where it can't take the hint from one that has the same notes.
const latecomers: Str = embed "vocabulary/latecomers.txt"

// Every word that counts. Hints and par lyrics prefer the earlier ones, so the favorites come
// first, and plain forms come before those with endings.
pub type Songbook {
  pub readonly words: List<Word>,
  favorite_count: Size,
  first_by_sound: Map<List<Note>, Int>,
  most_notes: Size,
}
  claim every sound, place in @first_by_sound {
    0 <= place < @words.size and @words[place].notes == sound
  }
  claim every word in @words {
    @first_by_sound.has(word.notes) and word.notes.size <= @most_notes
  }

pub fn Songbook.new(take words: List<Word>, favorite_count: Size) -> Songbook {
  var first_by_sound = Map<List<Note>, Int>(), most_notes: Size = 0
  for place, word in words {
    if not first_by_sound.has(word.notes) { first_by_sound[word.notes] = place }
    most_notes = max(most_notes, word.notes.size)
  }

  Songbook { words, favorite_count, first_by_sound, most_notes }
}

// The first word for each run of the tune's notes that has one, in the songbook's order. These few
// dozen give the same par lyric as all the words do, and fast enough for a page of the gig book.
pub fn Songbook.shortlist(self, tune: [Note]) -> List<Word> {
  claim is_shortlist_of(result, @words, tune)

  var places = List<Int>()
  for start in 0..tune.size {
    invariant every from in 0..start {
      every to in from + 1..=min(from + @most_notes, tune.size) {
        if @first_by_sound.get(tune[from..to]) is some(place) { places.has(place) }
      }
    }

    spec earlier = places
    for end in start + 1..=min(start + @most_notes, tune.size) {
      invariant every place in earlier { places.has(place) }
      invariant every to in start + 1..end {
        if @first_by_sound.get(tune[start..to]) is some(place) { places.has(place) }
      }

      if @first_by_sound.get(tune[start..end]) is some(place) { places.push(place) }
    }
  }

  places.sort()
  shortlist = places.map(place => @words[place])
  prove every word in @words {
    every start in 0..tune.size {
      if fits(word, tune, start) { shortlist.has(@words[@first_by_sound[word.notes]]) }
    }
  }

  shortlist
}

// The silliest words, from which the band writes its tunes.
pub fn Songbook.favorites(self) -> [Word] { @words[..@favorite_count] }

// This isn't a constant, since the vocabulary is much smaller to download than the list it makes.
pub fn Songbook.built_in() -> Songbook {
  Songbook(all_words(), favorite_spellings.words().list().size)
}

fn all_words() -> List<Word> {
  var spellings = Set<Text>()
  for text in [favorite_spellings, nouns, verbs, irregular_verbs, adjectives, others] {
    for spelling in text.words() { spellings.add(spelling) }
  }

  for spelling in with_endings() { spellings.add(spelling) }
  for spelling in latecomers.words() { spellings.add(spelling) }

  var listed = List<Word>()
  for spelling in spellings {
    if Word.of(spelling) is some(word) { listed.push(word) }
  }

  listed
}

fn with_endings() -> List<Text> {
  var forms = List<Text>()
  for noun in nouns.words() { forms.push(with_s(noun)) }
  for verb in verbs.words() {
    forms.extend([with_s(verb), with_ing(verb), with_ending(verb, "ed")])
  }

  for verb in irregular_verbs.words() { forms.extend([with_s(verb), with_ing(verb)]) }
  for adjective in adjectives.words() {
    forms.extend([with_ending(adjective, "er"), with_ending(adjective, "est")])
  }

  forms
}
