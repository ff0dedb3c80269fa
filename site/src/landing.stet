// Decides where an accepted word goes, and moves the others to make room for it.
import ./covering { fits }
import ./layout { Sound, Wishes, best_layout, is_layout, worth_at, worth_of }
import ./sheet { Sheet }
import ./words { Word }

part proofs/landing

// `sheet` is ready for the word: the `moved` words are in their new places, and any that are still
// in its way are to be replaced.
pub data Landing { start: Int, moved: List<Word>, sheet: Sheet }

// It has the same tune and the same words, each as often, wherever they may be.
pub spec fn is_rearranged(other: Sheet, sheet: Sheet) -> Bool {
  other.tune == sheet.tune
    and every word: Word { other.starts.count_of(word) == sheet.starts.count_of(word) }
}

// The notes where `sheet` begins a word and `other` doesn't begin the same one.
pub spec fn left_behind(sheet: Sheet, other: Sheet) -> [Int] {
  range_list(0, sheet.tune.size)
    .filter(at => sheet.starts[at] is not none and other.starts.get(at) != some(sheet.starts[at]))
}

pub spec fn Landing.comes_from(self, sheet: Sheet) -> Bool {
  is_rearranged(@sheet, sheet)
    and @moved == left_behind(sheet, @sheet).filter_map(at => sheet.starts[at])
}

// Gives none for a word that fits nowhere.
pub fn Landing.of(sheet: Sheet, word: Word) -> Landing? {
  claim (result is none) == (sheet.spot_for(word) is none)

  // Making room never adds, drops or changes a word. Like any sheet's, each is under its own notes.
  claim if result is some(landing) {
    fits(word, sheet.tune, landing.start) and landing.comes_from(sheet)
  }

  spec is_pinned = sheet.is_chosen and fits(word, sheet.tune, sheet.cursor)
  claim if is_pinned or sheet.has_room(word, sheet.cursor) {
    result == Landing { start: sheet.cursor, moved: [], sheet }
  }

  // Otherwise it makes room if there's any way to, and no way is better than the one it takes.
  claim every other: Sheet {
    every start: Int {
      if not is_pinned and is_rearranged(other, sheet) and other.has_room(word, start) {
        result is some(landing) and is_no_worse(landing, sheet, word, other, start)
      }
    }
  }

  // If anything is to be replaced, then nothing moves.
  claim if result is some(landing) and not landing.sheet.has_room(word, landing.start) {
    landing.sheet == sheet and sheet.spot_for(word) == landing.start
  }

  start = try sheet.spot_for(word)
  prove left_behind(sheet, sheet) == []
  is_settled =
    (sheet.is_chosen and start == sheet.cursor) or sheet.bumped_by(word, start).is_empty()
  if not is_settled and make_room(sheet, word) is some(landing) { return landing }
  Landing { start, moved: [], sheet }
}

// The cursor counts first, and then the number of words that move.
pub spec fn is_no_worse(
  landing: Landing,
  sheet: Sheet,
  word: Word,
  other: Sheet,
  start: Int,
) -> Bool {
  moves_no_more = left_behind(sheet, landing.sheet).size <= left_behind(sheet, other).size
  landing.sheet.has_room(word, landing.start)
    and if start == sheet.cursor {
      landing.start == sheet.cursor and moves_no_more
    } else {
      landing.start == sheet.cursor or moves_no_more
    }
}

fn make_room(sheet: Sheet, word: Word) -> Landing? {
  claim if result is some(landing) {
    landing.comes_from(sheet) and landing.sheet.has_room(word, landing.start)
  }

  claim every other: Sheet {
    every start: Int {
      if is_rearranged(other, sheet) and other.has_room(word, start) {
        result is some(landing) and is_no_worse(landing, sheet, word, other, start)
      }
    }
  }

  wishes = Wishes {
    homes: sheet.starts.map(slot => slot?.notes),
    new: word.notes,
    cursor: sheet.cursor,
  }

  best = best_layout(sheet.tune, wishes)
  prove every other: Sheet {
    every start: Int {
      if is_rearranged(other, sheet) and other.has_room(word, start) {
        best is some(slots)
          and kept_count(sheet, other, 0) + bonus(sheet, start, 0) <= worth_of(slots, wishes, 0)
      }
    }
  } by {
    is_a_rival(sheet, word, wishes, other, start)
  }

  slots = try best
  spot = if slots[sheet.cursor] == word.notes {
    sheet.cursor
  } else {
    spare_slot(slots, wishes.homes, word.notes)
  }

  landing = seat_around(sheet, slots, word, spot)
  proof is_worth_at_most(sheet, wishes, slots, landing, 0)
  prove every other: Sheet {
    every start: Int {
      if is_rearranged(other, sheet) and other.has_room(word, start) {
        is_no_worse(landing, sheet, word, other, start)
      }
    }
  } by {
    kept_or_left(sheet, other)
    kept_or_left(sheet, landing.sheet)
  }

  landing
}

// The first slot for this sound that isn't already the home of one like it.
fn spare_slot(slots: [Sound?], homes: [Sound?], sound: Sound) -> Int {
  proved require slots.size == homes.size and slots.count_of(sound) > homes.count_of(sound)
  claim 0 <= result < slots.size and slots[result] == sound and homes[result] != sound

  for at, slot in slots {
    if slot == sound and homes[at] != sound { return at }
  }

  never
}

// Keeps the slot at `start` for the new word. Each of the others stays if its own slot is there,
// and the rest take the first that are left.
fn seat_around(sheet: Sheet, slots: [Sound?], new: Word, start: Int) -> Landing {
  proved require is_layout(slots, sheet.tune)
    and 0 <= start < slots.size
    and slots[start] == new.notes
  proved require every sound: Sound {
    sounds_of(sheet.starts).count_of(sound) + Int(sound == new.notes) <= slots.count_of(sound)
  }

  claim result.start == start and result.comes_from(sheet) and result.sheet.has_room(new, start)
  claim every at in 0..slots.size {
    is_kept(sheet, result.sheet, at) == stays(sheet, slots, start, at)
  }

  var vacant: List<Sound?> = slots
  vacant[start] = none
  var starts: List<Word?> = List.filled(slots.size, none), moved = List<Word>()
  for at, slot in sheet.starts {
    invariant is_seating(starts, vacant, slots, start)
    invariant every note in 0..slots.size {
      starts[note]
        == if note < at and stays(sheet, slots, start, note) { sheet.starts[note] } else { none }
    }

    invariant moved
      == range_list(0, at)
        .filter(note => sheet.starts[note] is not none and not stays(sheet, slots, start, note))
        .filter_map(note => sheet.starts[note])
    invariant every word: Word {
      starts.count_of(word) + moved.count_of(word) == sheet.starts[..at].count_of(word)
    }

    invariant every sound: Sound {
      moved.count(word => word.notes == sound) + sounds_of(sheet.starts)[at..].count_of(sound)
        <= vacant.count_of(sound)
    }

    word = slot else continue
    if vacant[at] == word.notes {
      starts[at] = word
      vacant[at] = none
    } else {
      moved.push(word)
    }
  }

  for index, word in moved {
    invariant is_seating(starts, vacant, slots, start)
    invariant every note in 0..slots.size {
      if stays(sheet, slots, start, note) { starts[note] == sheet.starts[note] }
    }

    invariant every it: Word {
      starts.count_of(it) + moved[index..].count_of(it) == sheet.starts.count_of(it)
    }

    invariant every sound: Sound {
      moved[index..].count(it => it.notes == sound) <= vacant.count_of(sound)
    }

    prove vacant.count_of(word.notes) > 0
    at = vacant.find(word.notes) else never
    starts[at] = word
    vacant[at] = none
  }

  Landing { start, moved, sheet: sheet.with_starts(starts) }
}
