// The rule of the door: a word sounds exactly its letters from A to G, in order.

pub table Note | letter: u8 | label: Str {
  a            | 'a'        | "A"
  b            | 'b'        | "B"
  c            | 'c'        | "C"
  d            | 'd'        | "D"
  e            | 'e'        | "E"
  f            | 'f'        | "F"
  g            | 'g'        | "G"
}

// What the page shows for a note is that note's own letter, in capitals.
claim every note: Note {
  note.label.size == 1 and note.label[0] - 'A' == note.letter - 'a'
}

// The brief's rule, for claims to use. The code goes by `note_of`, so each checks the other.
pub spec fn gets_upstairs(letter: Int) -> Bool { 'a' <= letter <= 'g' }

// Gives none for a letter that only thumps. Words are kept in lower case.
pub table note_of(letter: u8) -> Note? {
  'a'  => :a
  'b'  => :b
  'c'  => :c
  'd'  => :d
  'e'  => :e
  'f'  => :f
  'g'  => :g
  else => none
}

pub fn note_of_char(letter: Char) -> Note? { note_of(try u8.of(letter)) }

pub fn sound_of(spelling: Str) -> List<Note> {
  claim result.map(note => note.letter) == spelling.bytes.filter(letter => gets_upstairs(letter))

  var notes = List<Note>()
  for letter in spelling.bytes {
    if note_of(letter) is some(note) { notes.push(note) }
  }

  notes
}

// A word that can be heard upstairs.
pub type Word { pub readonly spelling: Text, pub readonly notes: List<Note> }
  claim @notes.map(note => note.letter) == @spelling.bytes.filter(letter => gets_upstairs(letter))
  claim @notes.size > 0

// Gives none for a word that's all thumps, such as "rhythm".
pub fn Word.of(spelling: Str) -> Word? {
  claim if result is some(word) { word.spelling == spelling }
  claim (result is not none) == any letter in spelling.bytes { gets_upstairs(letter) }

  notes = sound_of(spelling)
  if notes.is_empty() { return none }
  Word { spelling, notes }
}

pub fn look_up(listed: [Word], spelling: Str) -> Word? {
  claim if result is some(word) { listed.has(word) and word.spelling == spelling }
  claim every word in listed {
    if word.spelling == spelling { result == word }
  }

  listed.first_where(word => word.spelling == spelling)
}

// Names some notes as the page shows them, such as "D A G".
pub fn spell_out(notes: [Note]) -> Text { notes.map(note => note.label).join(" ") }

// The part of a word that's written under one note, with the thumps on each side of its letter.
pub data Piece { before: Text, note: Note, after: Text = "" }

spec fn Piece.letters(self) -> [u8] { @before.bytes + [@note.letter] + @after.bytes }

pub fn Word.pieces(self) -> List<Piece> {
  claim result.map(piece => piece.note) == @notes
  claim result.flat_map(piece => piece.letters()) == @spelling.bytes

  var pieces = List<Piece>(), leading = ""
  for letter in @spelling.chars {
    invariant pieces.flat_map(piece => piece.letters()) + leading.bytes + _rest.bytes
      == @spelling.bytes
    invariant pieces.is_empty() or leading.is_empty()
    invariant pieces.map(piece => piece.note.letter) + _rest.bytes.filter(it => gets_upstairs(it))
      == @notes.map(note => note.letter)

    if note_of_char(letter) is some(note) {
      pieces.push(Piece { before: replace(edit leading, ""), note })
    } else if pieces.is_empty() {
      leading.push_char(letter)
    } else {
      pieces[pieces.size - 1].after.push_char(letter)
    }
  }

  pieces
}

pub fn Word.shouted(self) -> Text { @spelling.upper_ascii() }
