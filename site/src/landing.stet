// Decides where an accepted word goes, and moves the others to make room for it.
import ./covering { fits }
import ./layout { Sound, Wishes, best_layout }
import ./sheet { Sheet }
import ./words { Word }

// `sheet` is ready for the word: the `moved` words are in their new places, and any that are still
// in its way are to be replaced.
pub data Landing { start: Int, moved: List<Word>, sheet: Sheet }

// It has the same tune and the same words, each as often, wherever they may be.
pub spec fn is_rearranged(other: Sheet, sheet: Sheet) -> Bool {
  other.tune == sheet.tune
    and every word: Word { other.starts.count_of(word) == sheet.starts.count_of(word) }
}

// The notes where `sheet` begins a word and `other` doesn't begin the same one.
pub spec fn left_behind(sheet: Sheet, other: Sheet) -> [Int] {
  range_list(0, sheet.tune.size)
    .filter(at => sheet.starts[at] is not none and other.starts.get(at) != some(sheet.starts[at]))
}

// Gives none for a word that fits nowhere.
pub fn Landing.of(sheet: Sheet, word: Word) -> Landing? {
  claim (result is none) == (sheet.spot_for(word) is none)

  // Making room never adds, drops or changes a word. Like any sheet's, each is under its own notes.
  claim if result is some(landing) {
    fits(word, sheet.tune, landing.start)
      and is_rearranged(landing.sheet, sheet)
      and landing.moved == left_behind(sheet, landing.sheet).filter_map(at => sheet.starts[at])
  }

  spec is_pinned = sheet.is_chosen and fits(word, sheet.tune, sheet.cursor)
  claim if is_pinned or sheet.has_room(word, sheet.cursor) {
    result == Landing { start: sheet.cursor, moved: [], sheet }
  }

  // Otherwise it makes room if there's any way to, and no way is better than the one it takes.
  claim every other: Sheet {
    every start: Int {
      if not is_pinned and is_rearranged(other, sheet) and other.has_room(word, start) {
        result is some(landing) and is_no_worse(landing, sheet, word, other, start)
      }
    }
  }

  // If anything is to be replaced, then nothing moves.
  claim if result is some(landing) and not landing.sheet.has_room(word, landing.start) {
    landing.sheet == sheet and sheet.spot_for(word) == landing.start
  }

  start = try sheet.spot_for(word)
  is_settled =
    (sheet.is_chosen and start == sheet.cursor) or sheet.bumped_by(word, start).is_empty()
  if not is_settled and make_room(sheet, word) is some(landing) { return landing }
  Landing { start, moved: [], sheet }
}

// The cursor counts first, and then the number of words that move.
pub spec fn is_no_worse(
  landing: Landing,
  sheet: Sheet,
  word: Word,
  other: Sheet,
  start: Int,
) -> Bool {
  moves_no_more = left_behind(sheet, landing.sheet).size <= left_behind(sheet, other).size
  landing.sheet.has_room(word, landing.start)
    and if start == sheet.cursor {
      landing.start == sheet.cursor and moves_no_more
    } else {
      landing.start == sheet.cursor or moves_no_more
    }
}

fn make_room(sheet: Sheet, word: Word) -> Landing? {
  homes = sheet.starts.map(slot => slot?.notes)
  slots = try best_layout(sheet.tune, Wishes { homes, new: word.notes, cursor: sheet.cursor })
  start = if slots[sheet.cursor] == word.notes {
    sheet.cursor
  } else {
    spare_slot(slots, homes, word.notes)
  }

  seat_around(sheet, slots, start)
}

// The first slot for this sound that isn't already the home of one like it.
fn spare_slot(slots: [Sound?], homes: [Sound?], sound: Sound) -> Int {
  for at, slot in slots {
    if slot == sound and homes[at] != sound { return at }
  }

  never
}

// Keeps the slot at `start` for the new word. Each of the others stays if its own slot is there,
// and the rest take the first that are left.
fn seat_around(sheet: Sheet, take slots: List<Sound?>, start: Int) -> Landing {
  var starts: List<Word?> = List.filled(slots.size, none), moved = List<Word>()
  slots[start] = none
  for at, slot in sheet.starts {
    word = slot else continue
    if slots[at] == word.notes {
      starts[at] = word
      slots[at] = none
    } else {
      moved.push(word)
    }
  }

  for word in moved {
    at = slots.find(word.notes) else never
    starts[at] = word
    slots[at] = none
  }

  Landing { start, moved, sheet: sheet.with_starts(starts) }
}
