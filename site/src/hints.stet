// Help for a player who's stuck, worked out from the best way to fill each gap on the sheet.
import ./covering { fewest_words, first_note, heard, is_covering }
import ./sheet { Sheet, has_word, sounds_between }
import ./words { Word }

// A run of notes that have no word, and the fewest words that would cover it.
pub data Gap { start: Int, end: Int, best: List<Word> }

// The best way on from a sheet. Its lyric has the player's words, and the best for each gap.
pub data Plan { gaps: List<Gap>, lyric: List<Word> }

pub fn plan_for(listed: [Word], sheet: Sheet) -> Plan {
  claim every gap in result.gaps { is_gap(listed, sheet, gap) }
  claim every index in 1..result.gaps.size {
    result.gaps[index - 1].end <= result.gaps[index].start
  }

  claim every note in 0..sheet.tune.size {
    has_word(sheet.starts, note) or any gap in result.gaps { gap.start <= note < gap.end }
  }

  // The lyric is one that the player can reach, and they can reach none that's shorter.
  claim if sheet.has_only(listed) { is_covering(result.lyric, listed, sheet.tune) }
  claim every start, slot in sheet.starts {
    if slot is some(word) { has_at(result.lyric, word, start) }
  }

  claim every other: Sheet {
    if other.completes(sheet, listed) {
      result.lyric.size <= other.words_between(0, sheet.tune.size).size
    }
  }

  var gaps = List<Gap>(), lyric = List<Word>(), start = 0
  while start < sheet.tune.size {
    invariant sheet.breaks_at(start) and heard(lyric) == sheet.tune[..start]
    invariant start == 0
      or start == sheet.tune.size
      or sheet.starts[start] is not none
      or has_word(sheet.starts, start - 1)
    invariant every gap in gaps { is_gap(listed, sheet, gap) and gap.end <= start }
    invariant every index in 1..gaps.size { gaps[index - 1].end <= gaps[index].start }
    invariant every note in 0..start {
      has_word(sheet.starts, note) or any gap in gaps { gap.start <= note < gap.end }
    }

    invariant if sheet.has_only(listed) {
      every word in lyric { listed.has(word) }
    }

    invariant every earlier in 0..start {
      if sheet.starts[earlier] is some(word) { has_at(lyric, word, earlier) }
    }

    invariant every other: Sheet {
      if other.completes(sheet, listed) {
        other.breaks_at(start) and lyric.size <= other.words_between(0, start).size
      }
    }

    if sheet.starts[start] is some(word) {
      proof keeps_places(lyric, [word])
      lyric.push(word)
      prove first_note(lyric, lyric.size - 1) == start
      start += word.notes.size
    } else {
      gap = gap_from(listed, sheet, start)
      proof keeps_places(lyric, gap.best)
      lyric.extend(gap.best)
      start = gap.end
      gaps.push(gap)
    }
  }

  Plan { gaps, lyric }
}

// The gap that begins at `start`, and runs to the next word or the end of the tune.
fn gap_from(listed: [Word], sheet: Sheet, start: Int) -> Gap {
  proved require sheet.breaks_at(start) and start < sheet.tune.size and sheet.starts[start] is none
  proved require start == 0 or has_word(sheet.starts, start - 1)
  claim result.start == start and is_gap(listed, sheet, result)
  claim sheet.breaks_at(result.end)
  claim result.end == sheet.tune.size or sheet.starts[result.end] is not none
  claim every other: Sheet {
    if other.completes(sheet, listed) and other.breaks_at(start) {
      other.breaks_at(result.end)
        and result.best.size <= other.words_between(start, result.end).size
    }
  }

  var end = start + 1
  while end < sheet.tune.size and sheet.starts[end] is none { end += 1 }
  best = fewest_words(listed, sheet.tune[start..end]) else panic("each note has a word to itself")
  prove every other: Sheet {
    if other.completes(sheet, listed) and other.breaks_at(start) {
      other.breaks_at(end) and best.size <= other.words_between(start, end).size
    }
  } by {
    sounds_between(other, start, end)

    // However the player fills the gap, those words are a covering of it, so `best` is no longer.
    prove is_covering(other.words_between(start, end), listed, sheet.tune[start..end])
  }

  Gap { start, end, best }
}

// Its notes are open, those on each side aren't, and no fewer listed words would cover it.
spec fn is_gap(listed: [Word], sheet: Sheet, gap: Gap) -> Bool {
  0 <= gap.start < gap.end <= sheet.tune.size
    and (every note in gap.start..gap.end { not has_word(sheet.starts, note) })
    and (gap.start == 0 or has_word(sheet.starts, gap.start - 1))
    and (gap.end == sheet.tune.size or has_word(sheet.starts, gap.end))
    and is_covering(gap.best, listed, sheet.tune[gap.start..gap.end])
    and every other: List<Word> {
      if is_covering(other, listed, sheet.tune[gap.start..gap.end]) { gap.best.size <= other.size }
    }
}

spec fn has_at(lyric: [Word], word: Word, start: Int) -> Bool {
  any index in 0..lyric.size { lyric[index] == word and first_note(lyric, index) == start }
}

// Adding words to the end of a lyric moves none of those that it has.
proof fn keeps_places(lyric: [Word], more: [Word]) {
  claim every index in 0..lyric.size {
    (lyric + more)[index] == lyric[index]
      and first_note(lyric + more, index) == first_note(lyric, index)
  }
}
