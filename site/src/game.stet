// The tune that's being played, and what the player has done with it.
import ./melody { tones_for }
import ./puzzle { TuneId, compose }
import ./sheet { Sheet }
import ./songbook { Songbook }

pub live book = Songbook.built_in()
pub var id = TuneId { length: :single, seed: 1 }
pub live puzzle = compose(@book, @id)
pub live tones = tones_for(@puzzle.notes, @id.seed)
pub var sheet = Sheet(@puzzle.notes)

pub fn move_to(note: Int) { @sheet.move_to(note) }
