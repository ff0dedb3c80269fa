// Help for a player who's stuck, worked out from the best way to fill each gap on the sheet.
import ./covering { fewest_words, first_note, fits, heard, is_covering }
import ./dialect { Dialect }
import ./sheet { Sheet, has_word, sounds_between }
import ./words { Word, gets_upstairs, note_of_char }

// A run of notes that have no word, and the fewest words that would cover it.
pub data Gap { start: Int, end: Int, best: List<Word> }

// The best way on from a sheet. Its lyric has the player's words, and the best for each gap.
pub data Plan { gaps: List<Gap>, lyric: List<Word> }

pub fn plan_for(listed: [Word], sheet: Sheet) -> Plan {
  claim every gap in result.gaps { is_gap(listed, sheet, gap) }
  claim every index in 1..result.gaps.size {
    result.gaps[index - 1].end <= result.gaps[index].start
  }

  claim every note in 0..sheet.tune.size {
    has_word(sheet.starts, note) or any gap in result.gaps { gap.start <= note < gap.end }
  }

  // The lyric is one that the player can reach, and they can reach none that's shorter.
  claim if sheet.has_only(listed) { is_covering(result.lyric, listed, sheet.tune) }
  claim every start, slot in sheet.starts {
    if slot is some(word) { has_at(result.lyric, word, start) }
  }

  claim every other: Sheet {
    if other.completes(sheet, listed) {
      result.lyric.size <= other.words_between(0, sheet.tune.size).size
    }
  }

  var gaps = List<Gap>(), lyric = List<Word>(), start = 0
  while start < sheet.tune.size {
    invariant sheet.breaks_at(start) and heard(lyric) == sheet.tune[..start]
    invariant start == 0
      or start == sheet.tune.size
      or sheet.starts[start] is not none
      or has_word(sheet.starts, start - 1)
    invariant every gap in gaps { is_gap(listed, sheet, gap) and gap.end <= start }
    invariant every index in 1..gaps.size { gaps[index - 1].end <= gaps[index].start }
    invariant every note in 0..start {
      has_word(sheet.starts, note) or any gap in gaps { gap.start <= note < gap.end }
    }

    invariant if sheet.has_only(listed) {
      every word in lyric { listed.has(word) }
    }

    invariant every earlier in 0..start {
      if sheet.starts[earlier] is some(word) { has_at(lyric, word, earlier) }
    }

    invariant every other: Sheet {
      if other.completes(sheet, listed) {
        other.breaks_at(start) and lyric.size <= other.words_between(0, start).size
      }
    }

    if sheet.starts[start] is some(word) {
      proof keeps_places(lyric, [word])
      lyric.push(word)
      prove first_note(lyric, lyric.size - 1) == start
      start += word.notes.size
    } else {
      gap = gap_from(listed, sheet, start)
      proof keeps_places(lyric, gap.best)
      lyric.extend(gap.best)
      start = gap.end
      gaps.push(gap)
    }
  }

  Plan { gaps, lyric }
}

// The gap that begins at `start`, and runs to the next word or the end of the tune.
fn gap_from(listed: [Word], sheet: Sheet, start: Int) -> Gap {
  proved require sheet.breaks_at(start) and start < sheet.tune.size and sheet.starts[start] is none
  proved require start == 0 or has_word(sheet.starts, start - 1)
  claim result.start == start and is_gap(listed, sheet, result)
  claim sheet.breaks_at(result.end)
  claim result.end == sheet.tune.size or sheet.starts[result.end] is not none
  claim every other: Sheet {
    if other.completes(sheet, listed) and other.breaks_at(start) {
      other.breaks_at(result.end)
        and result.best.size <= other.words_between(start, result.end).size
    }
  }

  var end = start + 1
  while end < sheet.tune.size and sheet.starts[end] is none { end += 1 }
  best = fewest_words(listed, sheet.tune[start..end]) else panic("each note has a word to itself")
  prove every other: Sheet {
    if other.completes(sheet, listed) and other.breaks_at(start) {
      other.breaks_at(end) and best.size <= other.words_between(start, end).size
    }
  } by {
    sounds_between(other, start, end)

    // However the player fills the gap, those words are a covering of it, so `best` is no longer.
    prove is_covering(other.words_between(start, end), listed, sheet.tune[start..end])
  }

  Gap { start, end, best }
}

// Its notes are open, those on each side aren't, and no fewer listed words would cover it.
spec fn is_gap(listed: [Word], sheet: Sheet, gap: Gap) -> Bool {
  0 <= gap.start < gap.end <= sheet.tune.size
    and (every note in gap.start..gap.end { not has_word(sheet.starts, note) })
    and (gap.start == 0 or has_word(sheet.starts, gap.start - 1))
    and (gap.end == sheet.tune.size or has_word(sheet.starts, gap.end))
    and is_covering(gap.best, listed, sheet.tune[gap.start..gap.end])
    and every other: List<Word> {
      if is_covering(other, listed, sheet.tune[gap.start..gap.end]) { gap.best.size <= other.size }
    }
}

spec fn has_at(lyric: [Word], word: Word, start: Int) -> Bool {
  any index in 0..lyric.size { lyric[index] == word and first_note(lyric, index) == start }
}

// Adding words to the end of a lyric moves none of those that it has.
proof fn keeps_places(lyric: [Word], more: [Word]) {
  claim every index in 0..lyric.size {
    (lyric + more)[index] == lyric[index]
      and first_note(lyric + more, index) == first_note(lyric, index)
  }
}

// A word as it's heard through the door, such as "D·AG··". Its first few thumps may be made out.
pub fn muffled(word: Word, made_out: Int = 0) -> Text {
  claim utf8_chars(result) == as_heard(utf8_chars(word.spelling), made_out)

  var shown = "", thumps = 0
  spec var done: List<Int> = []
  for letter in word.spelling.chars {
    invariant done + utf8_chars(_rest) == utf8_chars(word.spelling)
    invariant utf8_chars(shown) == as_heard(done, made_out)
    invariant thumps == done.count(it => not gets_upstairs(it))

    spec done = done + [Int(letter)]
    is_thump = note_of_char(letter) is none
    if is_thump { thumps += 1 }
    shown.push_char(if is_thump and thumps > made_out { '·' } else { letter.upper_ascii() })
  }

  shown
}

// A letter shows in capitals if it's a note or one of the first thumps, and otherwise as a dot.
spec fn as_heard(letters: [Int], made_out: Int) -> [Int] {
  last = letters.last() else return []
  is_clear = gets_upstairs(last) or letters.count(letter => not gets_upstairs(letter)) <= made_out
  capital = if 'a' <= last <= 'z' { last - 'a' + 'A' } else { last }
  as_heard(letters[..letters.size - 1], made_out) + [if is_clear { capital } else { Int('·') }]
}

// Listed words that sound alike, in alphabetical order.
pub data Shelf { key note_count: Int, words: List<Word> }

// Every listed word that fits from `start` on, with those that cover the most notes first. If a
// word fits in both spellings, only the dialect's is there, even if they play different notes.
pub fn shelves_at(listed: [Word], dialect: Dialect, sheet: Sheet, start: Int) -> List<Shelf> {
  claim every shelf in result {
    not shelf.words.is_empty() and every word in shelf.words {
      listed.has(word) and fits(word, sheet.tune, start) and word.notes.size == shelf.note_count
    }
  }

  claim every word in listed {
    if fits(word, sheet.tune, start) {
      is_shelved(result, word)
        == not any own in listed { dialect.prefers(own, word) and fits(own, sheet.tune, start) }
    }
  }

  // No word is there in both spellings.
  claim every word in listed {
    every own in listed {
      if dialect.prefers(own, word) { not (is_shelved(result, own) and is_shelved(result, word)) }
    }
  }

  claim every index in 1..result.size { result[index - 1].note_count > result[index].note_count }

  fitting = listed.filter(word => fits(word, sheet.tune, start))
  offered = dialect.without_doubles(fitting).sorted_by(word => word.spelling)
  var shelves = List<Shelf>()
  for note_count in reverse 1..sheet.tune.size + 1 {
    invariant every shelf in shelves {
      every word in shelf.words { offered.has(word) }
    }

    invariant every word in offered {
      word.notes.size < note_count or any shelf in shelves { shelf.words.has(word) }
    }

    words = offered.filter(word => word.notes.size == note_count)
    if not words.is_empty() { shelves.push(Shelf { note_count, words }) }
  }

  shelves
}

spec fn is_shelved(shelves: [Shelf], word: Word) -> Bool {
  any shelf in shelves { shelf.words.has(word) }
}
