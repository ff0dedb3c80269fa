// The words that Americans and the British spell differently.
import ./words { Word, look_up }

// Each form is written out, as in "flavors/flavours", since no rule says that DOCTOR has no pair.
const written_pairs: Str = embed "vocabulary/pairs.txt"

pub data Pair { american: Text, british: Text }

pub fn pairs() -> List<Pair> {
  written_pairs.words().list().map(written => {
    (american, british) = written.cut('/')
    Pair { american, british: british else panic("each pair has a slash") }
  })
}

// One side's way of spelling. It maps each spelling that the side avoids to the one that it uses.
pub data Dialect { swaps: Map<Text, Text> = Map() }

pub fn Dialect.american() -> Dialect {
  Dialect { swaps: Map.of(pairs(), pair => (pair.british, pair.american)) }
}

pub fn Dialect.british() -> Dialect {
  Dialect { swaps: Map.of(pairs(), pair => (pair.american, pair.british)) }
}

// Whether these are one word, and `own` is the way that this side spells it.
pub spec fn Dialect.prefers(self, own: Word, other: Word) -> Bool {
  @swaps.get(other.spelling) == own.spelling
}

// The word in this side's spelling, unless that would play other notes, as GREY does for GRAY.
pub fn Dialect.respelled(self, listed: [Word], word: Word) -> Word {
  claim result == word or (listed.has(result) and @prefers(result, word))
  claim every own in listed {
    if @prefers(own, word) and own.notes == word.notes { result == own }
  }

  // A word that the band suggests still fits.
  claim result.notes == word.notes

  spelling = @swaps.get(word.spelling) else return word
  own = look_up(listed, spelling) else return word
  if own.notes == word.notes { own } else { word }
}

// Leaves out each word that's also there in this side's spelling.
pub fn Dialect.without_doubles(self, words: [Word]) -> List<Word> {
  claim every word in result {
    words.has(word) and every own in words { not @prefers(own, word) }
  }

  claim every word in words {
    result.has(word) or any own in words { @prefers(own, word) }
  }

  words.filter(word => {
    spelling = @swaps.get(word.spelling) else return true
    look_up(words, spelling) is none
  })
}
