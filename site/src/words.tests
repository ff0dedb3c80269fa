test "CABBAGE comes through whole, and DRAGON leaks out as D A G" {
  expect spell_out(sound_of("cabbage")) == "C A B B A G E"
  expect spell_out(sound_of("dragon")) == "D A G"
}

test "only the first seven letters of the alphabet get upstairs" {
  expect sound_of("abcdefghijklmnopqrstuvwxyz") == Note.all
}

test "a word that's all thumps can't be heard" {
  expect Word.of("rhythm") is none
  expect Word.of("") is none
}

test "a word is cut into a piece for each note" {
  word = Word.of("spaghetti") else panic("it has notes")
  expect word.pieces().map(it => "{it.before}{it.note.label}{it.after}") == ["spA", "Gh", "Etti"]
}

test "a letter with an accent is a thump" {
  word = Word.of("écafé") else panic("it has notes")
  expect word.pieces().map(it => "{it.before}{it.note.label}{it.after}") == ["éC", "A", "Fé"]
}
