// Decides what becomes of a word that the player has typed.
import ./covering { first_note, fits, heard, is_covering }
import ./landing { Landing, is_rearranged, same_total }
import ./sheet { Sheet, fills_from, finishes_with }
import ./words { Note, Word, look_up, sound_of }

part proofs/entry

pub type Refusal = not_letters | all_thumps | not_listed | not_in_tune

pub type Verdict = fits(word: Word, start: Int) | refused(Refusal)

fn why_unlisted(spelling: Str) -> Refusal {
  if not spelling.bytes.all(letter => letter is 'a'..='z') { return :not_letters }
  if sound_of(spelling).is_empty() { :all_thumps } else { :not_listed }
}

// Puts the word on the sheet, if it's listed and fits anywhere.
pub fn enter(listed: [Word], edit sheet: Sheet, spelling: Str) -> Verdict {
  claim sheet.tune == old sheet.tune
  claim if result is :refused(_) { identical(sheet, old sheet) }
  claim if result is :fits(word, start) {
    listed.has(word)
      and word.spelling == spelling
      and fits(word, sheet.tune, start)
      and sheet.starts[start] == word
  }

  claim every word in listed {
    every start: Int {
      if word.spelling == spelling and fits(word, sheet.tune, start) { result is :fits(_, _) }
    }
  }

  // An unlisted word never gets on the sheet.
  claim if (old sheet).has_only(listed) { sheet.has_only(listed) }

  // The word goes where its landing says. No other comes or moves, except as that says, and one
  // goes only if it still shares a note with this one.
  claim if result is :fits(word, start) {
    Landing.of(old sheet, word) is some(landing)
      and landing.start == start
      and every other, slot in landing.sheet.starts {
        if other != start {
          sheet.starts[other]
            == if slot is some(kept)
                and (other + kept.notes.size <= start or start + word.notes.size <= other) {
                  slot
                } else {
                  none
                }
        }
      }
  }

  // The player loses no word that could have stayed, unless they chose the new one's note.
  spec is_free = not old sheet.is_chosen or every slot in old sheet.starts { slot is none }
  claim every other: Sheet {
    every start: Int {
      if is_free
          and result is :fits(word, _)
          and is_rearranged(other, old sheet)
          and other.has_room(word, start) {
        every it: Word {
          sheet.starts.count_of(it) == (old sheet.starts).count_of(it) + Int(it == word)
        }
      }
    }
  }

  claim if result is :fits(_, _) { not sheet.is_chosen }

  spec cursor = old sheet.cursor
  claim every word in listed {
    if word.spelling == spelling and fits(word, sheet.tune, cursor) and old sheet.is_chosen {
      result == :fits(word, cursor)
    }
  }

  claim every word in listed {
    if word.spelling == spelling
        and fits(word, sheet.tune, cursor)
        and (old sheet).is_filled_to(cursor) {
      sheet.is_filled_to(cursor + word.notes.size)
    }
  }

  word = look_up(listed, spelling) else return :refused(why_unlisted(spelling))
  landing = Landing.of(sheet, word) else return :refused(:not_in_tune)
  prove every slot in landing.sheet.starts {
    if slot is some(kept) { sheet.starts.has(kept) }
  } by {
    if slot is some(kept) { prove landing.sheet.starts.count_of(kept) > 0 }
  }

  sheet = landing.sheet
  _ = sheet.place(word, landing.start)
  :fits(word, landing.start)
}
