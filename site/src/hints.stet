// Help for a player who's stuck, worked out from the best way to fill each gap on the sheet.
import ./covering { fewest_words, fits }
import ./sheet { Sheet }
import ./words { Word, note_of }

// A run of notes that have no word, and the fewest words that would cover it.
pub data Gap { start: Int, end: Int, best: List<Word> }

pub fn gaps_in(listed: [Word], sheet: Sheet) -> List<Gap> {
  var gaps = List<Gap>(), start = 0
  for end in 0..=sheet.tune.size {
    if end < sheet.tune.size and not sheet.is_covered(end) { continue }
    if start < end {
      best =
        fewest_words(listed, sheet.tune[start..end]) else panic("each note has a word to itself")
      gaps.push(Gap { start, end, best })
    }

    start = end + 1
  }

  gaps
}

// A word as it's heard through the door, such as "D·AG··". Its first few thumps may be made out.
pub fn muffled(word: Word, made_out: Int = 0) -> Text {
  var heard = "", thumps = 0
  for letter in word.spelling.bytes {
    if note_of(letter) is none { thumps += 1 }
    heard.push_char(if note_of(letter) is none and thumps > made_out { '·' } else { Char(letter) })
  }

  heard.upper_ascii()
}

// Listed words that sound alike, in alphabetical order.
pub data Shelf { key note_count: Int, words: List<Word> }

// Every listed word that fits from `start` on, with those that cover the most notes first.
pub fn shelves_at(listed: [Word], sheet: Sheet, start: Int) -> List<Shelf> {
  fitting = listed.filter(word => fits(word, sheet.tune, start)).sorted_by(word => word.spelling)
  var shelves = List<Shelf>()
  for note_count in reverse 1..=sheet.tune.size {
    words = fitting.filter(word => word.notes.size == note_count)
    if not words.is_empty() { shelves.push(Shelf { note_count, words }) }
  }

  shelves
}
