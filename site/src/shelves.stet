// Sorts the words that fit at a note onto the Songbook's shelves.
import ./covering { fits }
import ./dialect { Dialect }
import ./sheet { Sheet }
import ./words { Word }

// Listed words that sound alike, in alphabetical order.
pub data Shelf { key note_count: Int, words: List<Word> }

// Every listed word that fits from `start` on, with those that cover the most notes first. If a
// word fits in both spellings, only the dialect's is there, even if they play different notes.
pub fn shelves_at(listed: [Word], dialect: Dialect, sheet: Sheet, start: Int) -> List<Shelf> {
  claim every shelf in result {
    not shelf.words.is_empty() and every word in shelf.words {
      listed.has(word) and fits(word, sheet.tune, start) and word.notes.size == shelf.note_count
    }
  }

  claim every word in listed {
    if fits(word, sheet.tune, start) {
      is_shelved(result, word)
        == not any own in listed { dialect.prefers(own, word) and fits(own, sheet.tune, start) }
    }
  }

  // No word is there in both spellings.
  claim every word in listed {
    every own in listed {
      if dialect.prefers(own, word) { not (is_shelved(result, own) and is_shelved(result, word)) }
    }
  }

  claim every index in 1..result.size { result[index - 1].note_count > result[index].note_count }

  fitting = listed.filter(word => fits(word, sheet.tune, start))
  offered = dialect.without_doubles(fitting).sorted_by(word => word.spelling)
  var shelves = List<Shelf>()
  for note_count in reverse 1..sheet.tune.size + 1 {
    invariant every shelf in shelves {
      every word in shelf.words { offered.has(word) }
    }

    invariant every word in offered {
      word.notes.size < note_count or any shelf in shelves { shelf.words.has(word) }
    }

    words = offered.filter(word => word.notes.size == note_count)
    if not words.is_empty() { shelves.push(Shelf { note_count, words }) }
  }

  shelves
}

spec fn is_shelved(shelves: [Shelf], word: Word) -> Bool {
  any shelf in shelves { shelf.words.has(word) }
}
