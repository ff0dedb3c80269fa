// The rule of the door: a word sounds exactly its letters from A to G, in order.

pub table Note | letter: u8 | label: Str {
  a            | 'a'        | "A"
  b            | 'b'        | "B"
  c            | 'c'        | "C"
  d            | 'd'        | "D"
  e            | 'e'        | "E"
  f            | 'f'        | "F"
  g            | 'g'        | "G"
}

// Gives none for a letter that only thumps. Words are kept in lower case.
pub table note_of(letter: u8) -> Note? {
  'a'  => :a
  'b'  => :b
  'c'  => :c
  'd'  => :d
  'e'  => :e
  'f'  => :f
  'g'  => :g
  else => none
}

pub fn sound_of(spelling: Str) -> List<Note> {
  claim result.map(note => note.letter) == spelling.bytes.filter(letter => 'a' <= letter <= 'g')

  var notes = List<Note>()
  for letter in spelling.bytes {
    if note_of(letter) is some(note) { notes.push(note) }
  }

  notes
}

// A word that can be heard upstairs.
pub type Word { pub readonly spelling: Text, pub readonly notes: List<Note> }
  claim @notes.map(note => note.letter) == @spelling.bytes.filter(letter => 'a' <= letter <= 'g')
  claim @notes.size > 0

// Gives none for a word that's all thumps, such as "rhythm".
pub fn Word.of(spelling: Str) -> Word? {
  claim if result is some(word) { word.spelling == spelling }

  notes = sound_of(spelling)
  if notes.is_empty() { return none }
  Word { spelling, notes }
}

// Names some notes as the page shows them, such as "D A G".
pub fn spell_out(notes: [Note]) -> Text { notes.map(note => note.label).join(" ") }

// The part of a word that's written under one note, with the thumps on each side of its letter.
pub data Piece { before: Text, note: Note, after: Text = "" }

pub fn Word.pieces(self) -> List<Piece> {
  var pieces = List<Piece>(), leading = ""
  for letter in @spelling.chars {
    if u8.of(letter) is some(byte) and note_of(byte) is some(note) {
      pieces.push(Piece { before: replace(edit leading, ""), note })
    } else if pieces.is_empty() {
      leading.push_char(letter)
    } else {
      pieces[pieces.size - 1].after.push_char(letter)
    }
  }

  pieces
}

pub fn Word.shouted(self) -> Text { @spelling.upper_ascii() }
