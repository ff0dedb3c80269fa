// The tune that's being played, and what the player has done with it.
import ./entry { enter }
import ./melody { tones_for }
import ./preview { Preview, explain, forecast }
import ./puzzle { TuneId, compose }
import ./sheet { Sheet }
import ./songbook { Songbook }

pub live book = Songbook.built_in()
pub var id = TuneId { length: :single, seed: 1 }
pub live puzzle = compose(@book, @id)
pub live tones = tones_for(@puzzle.notes, @id.seed)
pub var sheet = Sheet(@puzzle.notes)

// What's in the field, and why it was last refused.
pub var typed = ""
pub var complaint: Text? = none

// A paste can put several words in the field, and they're taken one at a time.
live spellings = @typed.lower_ascii().words().list().map(spelling => "{spelling}")
pub live draft = Preview.of(@sheet, @spellings.first() else "")
pub live outlook = @spellings.first().map(spelling => forecast(@book.words, @sheet, spelling))

pub fn set_typed(text: Str) {
  @typed = text
  @complaint = none
  if text.ends_with(" ") { submit() }
}

// Leaves a refused word in the field to be corrected, along with any after it.
pub fn submit() {
  waiting = @spellings
  @typed = ""
  for index, spelling in waiting {
    if enter(@book.words, edit @sheet, spelling) is :refused(refusal) {
      @typed = waiting[index..].join(" ")
      @complaint = explain(refusal, @sheet, spelling)
      break
    }
  }
}

pub fn move_to(note: Int) {
  @sheet.move_to(note.clamp(0, @sheet.tune.size - 1))
  @complaint = none
}

// The note whose word Erase would take, which is the one at the cursor or else the nearest before
// it.
pub live erasable =
  List.filled_by(@sheet.cursor + 1, note => note).last_where(note => @sheet.is_covered(note))

pub fn erase() {
  note = @erasable else return
  @sheet.remove(note)
  @complaint = none
}
