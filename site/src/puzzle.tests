import codec
import sha256
import ./helpers { words_in, written }
import ./words { sound_of, spell_out }

// A plain model of par, which tries every way to sing one word, then two, and so on.
fn par_by_rounds(book: Songbook, notes: [Note]) -> Int {
  sounds = Set.of(book.words.map(word => word.notes))
  var reached: List<Int> = [0], rounds = 0
  while not reached.has(notes.size) {
    var next = List<Int>()
    for end in 1..=notes.size {
      if reached.any(start => start < end and sounds.has(notes[start..end])) { next.push(end) }
    }

    reached = next
    rounds += 1
  }

  rounds
}

test "the built-in songbook writes tunes of each length, whose par matches a plain model" {
  book = Songbook.built_in()
  length = each(Length.all)
  for seed in 0..12 {
    puzzle = compose(book, TuneId { length, seed })
    expect puzzle.notes.size == length.note_count
    expect sound_of(written(puzzle.par_lyric)) == puzzle.notes
    expect puzzle.par() == par_by_rounds(book, puzzle.notes)
  }
}

test "the shortlist gives the par lyric that the whole songbook does" {
  book = Songbook.built_in()
  length = each(Length.all)
  for seed in 0..12 {
    puzzle = compose(book, TuneId { length, seed })
    expect fewest_words(book.words, puzzle.notes) == puzzle.par_lyric
  }
}

test "some favorite suits any room that a draft can leave" {
  book = Songbook.built_in()
  for room in fewest_notes_in_word..=Length.epic.note_count {
    expect book.favorites().any(word => suits(word, room))
  }
}

test "par is below the band's own count if other words do better" {
  book = Songbook(words_in("face facedface"), 1)
  expect compose(book, TuneId { length: :jingle, seed: 1 }).par() == 2
  better = Songbook(words_in("face facetoface"), 1)
  expect compose(better, TuneId { length: :jingle, seed: 1 }).par() == 1
}

test "different seeds give different tunes" {
  book = Songbook.built_in()
  tunes = List.filled_by(
    100,
    seed => best_draft(book.favorites(), TuneId { length: :single, seed }).notes,
  )
  expect Set.of(tunes).size == 100
}

// Saved words and friends' links name a tune only by its seed, so a change here would spoil them.
test "a seed gives the tune that it always has" {
  book = Songbook.built_in()
  var tunes = ""
  for length in Length.all {
    for seed in 0..100 {
      tunes.add("{spell_out(best_draft(book.favorites(), TuneId { length, seed }).notes)}\n")
    }
  }

  expect tunes.lines()[3] == "C B A D E F E D"
  expect codec.hex(sha256.sha256(tunes))[..16] == "c359aa4298293c3e"
}
