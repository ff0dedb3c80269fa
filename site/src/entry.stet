// Decides what becomes of a word that the player has typed.
import ./covering { first_note, fits, heard, is_covering }
import ./landing { Landing }
import ./sheet { Sheet, finishes_with }
import ./words { Note, Word, sound_of }

pub type Refusal = not_letters | all_thumps | not_listed | not_in_tune

pub type Verdict = fits(word: Word, start: Int) | refused(Refusal)

pub fn look_up(listed: [Word], spelling: Str) -> Word? {
  claim if result is some(word) { listed.has(word) and word.spelling == spelling }
  claim every word in listed {
    if word.spelling == spelling { result == word }
  }

  listed.first_where(word => word.spelling == spelling)
}

fn why_unlisted(spelling: Str) -> Refusal {
  if not spelling.bytes.all(letter => letter is 'a'..='z') { return :not_letters }
  if sound_of(spelling).is_empty() { :all_thumps } else { :not_listed }
}

// Puts the word on the sheet, if it's listed and fits anywhere.
pub fn enter(listed: [Word], edit sheet: Sheet, spelling: Str) -> Verdict {
  claim sheet.tune == old sheet.tune
  claim if result is :refused(_) { identical(sheet, old sheet) }
  claim if result is :fits(word, start) {
    listed.has(word)
      and word.spelling == spelling
      and fits(word, sheet.tune, start)
      and sheet.starts[start] == word
  }

  claim every word in listed {
    every start: Int {
      if word.spelling == spelling and fits(word, sheet.tune, start) { result is :fits(_, _) }
    }
  }

  // An unlisted word never gets on the sheet.
  claim if (old sheet).has_only(listed) { sheet.has_only(listed) }

  // The word goes where its landing says. No other comes or moves, except as that says, and one
  // goes only if it still shares a note with this one.
  claim if result is :fits(word, start) {
    Landing.of(old sheet, word) is some(landing)
      and landing.start == start
      and every other, slot in landing.sheet.starts {
        if other != start {
          sheet.starts[other]
            == if slot is some(kept)
                and (other + kept.notes.size <= start or start + word.notes.size <= other) {
                  slot
                } else {
                  none
                }
        }
      }
  }

  claim if result is :fits(_, _) { not sheet.is_chosen }

  spec cursor = old sheet.cursor
  claim every word in listed {
    if word.spelling == spelling and fits(word, sheet.tune, cursor) and old sheet.is_chosen {
      result == :fits(word, cursor)
    }
  }

  claim every word in listed {
    if word.spelling == spelling
        and fits(word, sheet.tune, cursor)
        and (old sheet).is_filled_to(cursor) {
      sheet.is_filled_to(cursor + word.notes.size)
    }
  }

  word = look_up(listed, spelling) else return :refused(why_unlisted(spelling))
  landing = Landing.of(sheet, word) else return :refused(:not_in_tune)
  sheet = landing.sheet
  _ = sheet.place(word, landing.start)
  :fits(word, landing.start)
}

// Nothing calls this. It's here to be proved: from an empty sheet, the words of any covering
// finish the lyric, in whatever order they're typed and wherever the cursor starts.
pub fn accepts_any_covering(
  listed: [Word],
  take sheet: Sheet,
  covering: [Word],
  typed: [Word],
) -> Bool {
  proved require is_covering(covering, listed, sheet.tune) and is_permutation(typed, covering)
  proved require every slot in sheet.starts { slot is none }
  claim result

  for word in typed { _ = enter(listed, edit sheet, word.spelling) }
  sheet.lyric() is not none
}

// Nothing calls this either. A player who clicks each word's first note before typing it may go
// in any order, and type a word again. Whatever was on the sheet, it ends up with just that lyric.
pub fn accepts_any_order(
  listed: [Word],
  take sheet: Sheet,
  covering: [Word],
  order: [Int],
) -> Bool {
  proved require is_covering(covering, listed, sheet.tune)
  proved require every index in order { 0 <= index < covering.size }
  proved require every index in 0..covering.size { order.has(index) }
  claim result

  for turn, index in order {
    invariant sheet.tune == heard(covering)
    invariant every done in order[..turn] {
      sheet.starts.get(first_note(covering, done)) == some(some(covering[done]))
    }

    word = covering[index]
    start = covering[..index].sum(earlier => earlier.notes.size)
    prove start == first_note(covering, index)
    prove sheet.tune == heard(covering[..index]) + word.notes + heard(covering[index + 1..])
    prove every other in 0..covering.size {
      if other < index {
        first_note(covering, other) + covering[other].notes.size <= start
      }
    }

    prove every other in 0..covering.size {
      if other > index { start + word.notes.size <= first_note(covering, other) }
    }

    sheet.move_to(start)
    _ = enter(listed, edit sheet, word.spelling)
  }

  proof finishes_with(sheet, covering)
  sheet.lyric() is some(lyric) and lyric == covering
}
