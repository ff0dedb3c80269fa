// Help for a player who's stuck, worked out from the best way to fill each gap on the sheet.
import ./covering { fewest_words, fits }
import ./sheet { Sheet }
import ./words { Word, gets_upstairs, note_of_char }

// A run of notes that have no word, and the fewest words that would cover it.
pub data Gap { start: Int, end: Int, best: List<Word> }

pub fn gaps_in(listed: [Word], sheet: Sheet) -> List<Gap> {
  var gaps = List<Gap>(), start = 0
  for end in 0..=sheet.tune.size {
    if end < sheet.tune.size and not sheet.is_covered(end) { continue }
    if start < end {
      best =
        fewest_words(listed, sheet.tune[start..end]) else panic("each note has a word to itself")
      gaps.push(Gap { start, end, best })
    }

    start = end + 1
  }

  gaps
}

// A word as it's heard through the door, such as "D·AG··". Its first few thumps may be made out.
pub fn muffled(word: Word, made_out: Int = 0) -> Text {
  claim utf8_chars(result) == as_heard(utf8_chars(word.spelling), made_out)

  var heard = "", thumps = 0
  spec var done: List<Int> = []
  for letter in word.spelling.chars {
    invariant done + utf8_chars(_rest) == utf8_chars(word.spelling)
    invariant utf8_chars(heard) == as_heard(done, made_out)
    invariant thumps == done.count(it => not gets_upstairs(it))

    spec done = done + [Int(letter)]
    is_thump = note_of_char(letter) is none
    if is_thump { thumps += 1 }
    heard.push_char(if is_thump and thumps > made_out { '·' } else { letter.upper_ascii() })
  }

  heard
}

// A letter shows in capitals if it's a note or one of the first thumps, and otherwise as a dot.
spec fn as_heard(letters: [Int], made_out: Int) -> [Int] {
  last = letters.last() else return []
  is_clear = gets_upstairs(last) or letters.count(letter => not gets_upstairs(letter)) <= made_out
  capital = if 'a' <= last <= 'z' { last - 'a' + 'A' } else { last }
  as_heard(letters[..letters.size - 1], made_out) + [if is_clear { capital } else { Int('·') }]
}

// Listed words that sound alike, in alphabetical order.
pub data Shelf { key note_count: Int, words: List<Word> }

// Every listed word that fits from `start` on, with those that cover the most notes first.
pub fn shelves_at(listed: [Word], sheet: Sheet, start: Int) -> List<Shelf> {
  fitting = listed.filter(word => fits(word, sheet.tune, start)).sorted_by(word => word.spelling)
  var shelves = List<Shelf>()
  for note_count in reverse 1..=sheet.tune.size {
    words = fitting.filter(word => word.notes.size == note_count)
    if not words.is_empty() { shelves.push(Shelf { note_count, words }) }
  }

  shelves
}
