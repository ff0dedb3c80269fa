// Writes a melody from a seed. The band strings listed words together and keeps only their notes,
// so there's always a way to cover it.
import random { Rng }
import ./covering { fewest_words, is_covering, shortlist_covers }
import ./songbook { Songbook }
import ./words { Note, Word }

const draft_count = 24

// A shorter word would give itself away, or leave a stub that only a dull word could fill.
const fewest_notes_in_word = 3

pub table Length | note_count: Int | label: Str {
  jingle         | 8               | "Jingle"
  single         | 16              | "Single"
  epic           | 32              | "Epic"
}

pub type Seed = Int where 0 <= it <= 99_999_999

// All that it takes to write the same melody again.
pub data TuneId { length: Length, seed: Seed }

pub data Puzzle { notes: List<Note>, par_lyric: List<Word> }

pub fn Puzzle.par(self) -> Int { @par_lyric.size }

pub fn compose(book: Songbook, id: TuneId) -> Puzzle {
  claim result.notes.size == id.length.note_count
  claim is_covering(result.par_lyric, book.words, result.notes)

  // Nobody can beat par.
  claim every other: List<Word> {
    if is_covering(other, book.words, result.notes) { result.par_lyric.size <= other.size }
  }

  draft = best_draft(book.favorites(), id)

  // Other words may cover the notes in fewer than the band used.
  shortlist = book.shortlist(draft.notes)
  par_lyric = fewest_words(shortlist, draft.notes)
  prove every other: List<Word> {
    if is_covering(other, book.words, draft.notes) {
      par_lyric is some(best) and best.size <= other.size
    }
  } by {
    if is_covering(other, book.words, draft.notes) {
      shortlist_covers(shortlist, book.words, draft.notes, other, 0)
    }
  }

  // The draft is itself a covering, so the search can't come back with nothing.
  prove is_covering(draft.lyric, book.words, draft.notes)
  Puzzle { notes: draft.notes, par_lyric: par_lyric else never }
}

data Draft { lyric: List<Word>, notes: List<Note> }

fn best_draft(favorites: [Word], id: TuneId) -> Draft {
  claim is_covering(result.lyric, favorites, result.notes)
  claim result.notes.size == id.length.note_count

  var rng = random.stream(id.seed, id.length.note_count)
  var best = write_draft(favorites, id.length.note_count, edit rng)
  for _ in 1..draft_count {
    draft = write_draft(favorites, id.length.note_count, edit rng)
    if charm(draft) > charm(best) { best = draft }
  }

  best
}

fn write_draft(favorites: [Word], note_count: Int, edit rng: Rng) -> Draft {
  claim is_covering(result.lyric, favorites, result.notes)
  claim result.notes.size == note_count

  var lyric = List<Word>(), notes = List<Note>()
  while notes.size != note_count {
    // Listing the words themselves would copy them all, which takes several times as long.
    var choices = List<Int>()
    for place, favorite in favorites {
      if suits(favorite, note_count - notes.size) { choices.push(place) }
    }

    word = favorites[choices[rng.below(choices.size)]]
    notes.extend(word.notes)
    lyric.push(word)
  }

  Draft { lyric, notes }
}

// Whether the word either fills the room that's left, or leaves enough for another.
fn suits(word: Word, room: Int) -> Bool {
  left = room - word.notes.size
  word.notes.size >= fewest_notes_in_word and (left == 0 or left >= fewest_notes_in_word)
}

// A good tune moves by small steps, comes to rest, and hides a few long words that all differ.
fn charm(draft: Draft) -> Int {
  notes = draft.notes
  var total = if notes.last() is some(:a | :c | :d | :g) { 12 } else { 0 }
  for at in 1..notes.size {
    total += charm_of_step((Int(notes[at]) - Int(notes[at - 1])).abs())
  }

  repeats = draft.lyric.size - Set.of(draft.lyric).size
  total - 3 * draft.lyric.size - 20 * repeats
}

// The scale wraps round, so six steps up is one step down.
table charm_of_step(steps: Int) -> Int {
  0      => -1
  1 or 6 => 1
  else   => 0
}
