// Decides what becomes of a word that the player has typed.
import ./covering { first_note, fits, heard, is_covering }
import ./landing { Landing, is_rearranged, same_total }
import ./sheet { Sheet, fills_from, finishes_with }
import ./words { Note, Word, sound_of }

pub type Refusal = not_letters | all_thumps | not_listed | not_in_tune

pub type Verdict = fits(word: Word, start: Int) | refused(Refusal)

pub fn look_up(listed: [Word], spelling: Str) -> Word? {
  claim if result is some(word) { listed.has(word) and word.spelling == spelling }
  claim every word in listed {
    if word.spelling == spelling { result == word }
  }

  listed.first_where(word => word.spelling == spelling)
}

fn why_unlisted(spelling: Str) -> Refusal {
  if not spelling.bytes.all(letter => letter is 'a'..='z') { return :not_letters }
  if sound_of(spelling).is_empty() { :all_thumps } else { :not_listed }
}

// Puts the word on the sheet, if it's listed and fits anywhere.
pub fn enter(listed: [Word], edit sheet: Sheet, spelling: Str) -> Verdict {
  claim sheet.tune == old sheet.tune
  claim if result is :refused(_) { identical(sheet, old sheet) }
  claim if result is :fits(word, start) {
    listed.has(word)
      and word.spelling == spelling
      and fits(word, sheet.tune, start)
      and sheet.starts[start] == word
  }

  claim every word in listed {
    every start: Int {
      if word.spelling == spelling and fits(word, sheet.tune, start) { result is :fits(_, _) }
    }
  }

  // An unlisted word never gets on the sheet.
  claim if (old sheet).has_only(listed) { sheet.has_only(listed) }

  // The word goes where its landing says. No other comes or moves, except as that says, and one
  // goes only if it still shares a note with this one.
  claim if result is :fits(word, start) {
    Landing.of(old sheet, word) is some(landing)
      and landing.start == start
      and every other, slot in landing.sheet.starts {
        if other != start {
          sheet.starts[other]
            == if slot is some(kept)
                and (other + kept.notes.size <= start or start + word.notes.size <= other) {
                  slot
                } else {
                  none
                }
        }
      }
  }

  // The player loses no word that could have stayed, unless they chose the new one's note.
  spec is_free = not old sheet.is_chosen or every slot in old sheet.starts { slot is none }
  claim every other: Sheet {
    every start: Int {
      if is_free
          and result is :fits(word, _)
          and is_rearranged(other, old sheet)
          and other.has_room(word, start) {
        every it: Word {
          sheet.starts.count_of(it) == (old sheet.starts).count_of(it) + Int(it == word)
        }
      }
    }
  }

  claim if result is :fits(_, _) { not sheet.is_chosen }

  spec cursor = old sheet.cursor
  claim every word in listed {
    if word.spelling == spelling and fits(word, sheet.tune, cursor) and old sheet.is_chosen {
      result == :fits(word, cursor)
    }
  }

  claim every word in listed {
    if word.spelling == spelling
        and fits(word, sheet.tune, cursor)
        and (old sheet).is_filled_to(cursor) {
      sheet.is_filled_to(cursor + word.notes.size)
    }
  }

  word = look_up(listed, spelling) else return :refused(why_unlisted(spelling))
  landing = Landing.of(sheet, word) else return :refused(:not_in_tune)
  prove every slot in landing.sheet.starts {
    if slot is some(kept) { sheet.starts.has(kept) }
  } by {
    if slot is some(kept) { prove landing.sheet.starts.count_of(kept) > 0 }
  }

  sheet = landing.sheet
  _ = sheet.place(word, landing.start)
  :fits(word, landing.start)
}

// Nothing calls this. It's here to be proved: from an empty sheet, the words of any covering
// finish the lyric, in whatever order they're typed and wherever the cursor starts.
pub fn accepts_any_covering(
  listed: [Word],
  take sheet: Sheet,
  covering: [Word],
  typed: [Word],
) -> Bool {
  proved require is_covering(covering, listed, sheet.tune) and is_permutation(typed, covering)
  proved require every slot in sheet.starts { slot is none }
  claim result

  // `meant` has the words so far where the covering has them, and `to_come` has the rest.
  whole = written_out(covering, sheet.tune)
  var meant = Sheet(sheet.tune), to_come = copy whole.starts
  prove every it: Word { to_come.count_of(it) == typed.count_of(it) } by {
    permutation_count_of(typed, covering, it)
  }

  for turn, word in typed {
    invariant meant.tune == whole.tune
      and is_rearranged(meant, sheet)
      and to_come.size == whole.starts.size
    invariant not sheet.is_chosen or every slot in sheet.starts { slot is none }
    invariant every it: Word { to_come.count_of(it) == typed[turn..].count_of(it) }
    invariant every at, slot in whole.starts {
      (meant.starts[at] == slot and to_come[at] is none)
        or (meant.starts[at] is none and to_come[at] == slot)
    }

    prove to_come.count_of(word) > 0
    start = to_come.find(copy word) else never
    prove meant.has_room(word, start)
    prove listed.has(word)
    verdict = enter(listed, edit sheet, word.spelling)
    prove verdict is :fits(entered, _) and entered == word
    _ = meant.place(word, start)
    to_come[start] = none
  }

  prove every slot in to_come { slot is none } by {
    if slot is some(word) { prove to_come.count_of(word) > 0 }
  }

  prove meant.starts == whole.starts
  proof same_total(whole.starts, sheet.starts, word => word.notes.size)
  proof fills_from(whole, 0)
  proof fills_from(sheet, 0)
  sheet.lyric() is not none
}

fn written_out(covering: [Word], tune: [Note]) -> Sheet {
  proved require heard(covering) == tune and tune.size > 0
  claim result.tune == tune and result.is_finished()
  claim every word: Word { result.starts.count_of(word) == covering.count_of(word) }

  var sheet = Sheet(tune), start = 0
  for index, word in covering {
    invariant sheet.tune == tune
      and start == heard(covering[..index]).size
      and sheet.is_filled_to(start)

    prove tune == heard(covering[..index]) + word.notes + heard(covering[index + 1..])
    prove sheet.has_room(word, start)
    _ = sheet.place(word, start)
    start += word.notes.size
  }

  sheet
}

// Nothing calls this either. A player who clicks each word's first note before typing it may go
// in any order, and type a word again. Whatever was on the sheet, it ends up with just that lyric.
pub fn accepts_any_order(
  listed: [Word],
  take sheet: Sheet,
  covering: [Word],
  order: [Int],
) -> Bool {
  proved require is_covering(covering, listed, sheet.tune)
  proved require every index in order { 0 <= index < covering.size }
  proved require every index in 0..covering.size { order.has(index) }
  claim result

  for turn, index in order {
    invariant sheet.tune == heard(covering)
    invariant every done in order[..turn] {
      sheet.starts.get(first_note(covering, done)) == some(some(covering[done]))
    }

    word = covering[index]
    start = covering[..index].sum(earlier => earlier.notes.size)
    prove start == first_note(covering, index)
    prove sheet.tune == heard(covering[..index]) + word.notes + heard(covering[index + 1..])
    prove every other in 0..covering.size {
      if other < index {
        first_note(covering, other) + covering[other].notes.size <= start
      }
    }

    prove every other in 0..covering.size {
      if other > index { start + word.notes.size <= first_note(covering, other) }
    }

    sheet.move_to(start)
    _ = enter(listed, edit sheet, word.spelling)
  }

  proof finishes_with(sheet, covering)
  sheet.lyric() is some(lyric) and lyric == covering
}
