// One tune, its par and the player's sheet. The page keeps them in one value, so that the rules
// that tie them to the songbook hold whatever a handler does.
import ./covering { first_note, fits, is_covering }
import ./dialect { Dialect }
import ./entry { Verdict }
import ./finish { Finish }
import ./hints { Plan, plan_for }
import ./progress { Progress }
import ./puzzle { Puzzle, TuneId, compose }
import ./sheet { Sheet, finishes_with }
import ./songbook { Songbook }
import ./words { Word }

pub type Round {
  pub readonly book: Frozen<Songbook>,
  pub readonly puzzle: Puzzle,
  pub readonly sheet: Sheet,
}
  claim @sheet.tune == @puzzle.notes and @sheet.has_only(@book.words)
  claim is_covering(@puzzle.par_lyric, @book.words, @puzzle.notes)
  claim every other: List<Word> {
    if is_covering(other, @book.words, @puzzle.notes) { @puzzle.par_lyric.size <= other.size }
  }

pub fn Round.new(book: Frozen<Songbook>, id: TuneId, saved: Progress) -> Round {
  claim result.book.words == book.words and result.puzzle.notes.size == id.length.note_count

  puzzle = compose(book.value, id)
  Round { book, sheet: saved.sheet(book.words, puzzle.notes), puzzle }
}

pub fn Round.lyric(self) -> List<Word>? {
  claim (result is not none) == @sheet.is_finished()

  // A finished lyric has only listed words, so it can't be under par.
  claim if result is some(lyric) {
    is_covering(lyric, @book.words, @puzzle.notes) and lyric.size >= @puzzle.par()
  }

  @sheet.lyric()
}

pub fn Round.best(self, saved: Progress) -> Finish? {
  claim if result is some(best) {
    is_covering(best.lyric, @book.words, @puzzle.notes) and best.lyric.size >= @puzzle.par()
  }

  saved.checked_best(@book.words, @puzzle.notes)
}

// The lyric that makes par, as the band spells it.
pub fn Round.answer(self, dialect: Dialect) -> List<Word> {
  claim every index, word in @puzzle.par_lyric {
    (result[index] == word or dialect.prefers(result[index], word)) and every own in @book.words {
      if dialect.prefers(own, word) and own.notes == word.notes { result[index] == own }
    }
  }

  // Either way, the player can type it and make par.
  claim is_covering(result, @book.words, @puzzle.notes) and result.size == @puzzle.par()

  @puzzle.par_lyric.map(word => dialect.respelled(@book.words, word))
}

pub fn Round.plan(self) -> Plan {
  claim result.lyric.size >= @puzzle.par()

  plan_for(@book.words, @sheet)
}

// Gives none once the lyric is finished.
pub fn Round.enter(edit self, spelling: Str) -> Verdict? {
  claim (result is none) == old @sheet.is_finished()
  claim identical(self, Round { ..old self, sheet: @sheet })
  claim every word in @book.words {
    every start: Int {
      if word.spelling == spelling
          and fits(word, @puzzle.notes, start)
          and result is some(verdict) {
        verdict is :fits(_, at) and @sheet.starts[at] == word
      }
    }
  }

  // No word can spoil a finished lyric.
  claim if old @sheet.is_finished() { identical(self, old self) }

  if @lyric() is not none { return none }
  entry.enter(@book.words, edit @sheet, spelling)
}

pub fn Round.remove(edit self, note: Int) { @sheet.remove(note) }

// A note that's past either end stands for the one at that end.
pub fn Round.move_to(edit self, note: Int) {
  claim never panics

  @sheet.move_to(note.clamp(0, @sheet.tune.size - 1))
}

// Puts the saved words in place of those on the sheet.
pub fn Round.load(edit self, saved: Progress) { @sheet = saved.sheet(@book.words, @puzzle.notes) }

// Puts the best lyric in place of the words on the sheet.
pub fn Round.bring_back(edit self, saved: Progress) {
  claim identical(self, Round { ..old self, sheet: @sheet })
  claim if (old self).best(saved) is some(best) { @lyric() == best.lyric }

  best = @best(saved) else return
  var sheet = Sheet(@puzzle.notes), start = 0
  for index, word in best.lyric {
    invariant start == first_note(best.lyric, index)
    invariant every done, kept in best.lyric[..index] {
      sheet.starts.get(first_note(best.lyric, done)) == some(some(kept))
        and first_note(best.lyric, done) + kept.notes.size <= start
    }

    prove best.lyric == best.lyric[..index] + [word] + best.lyric[index + 1..]
    prove fits(word, @puzzle.notes, start)
    _ = sheet.place(word, start)
    start += word.notes.size
  }

  proof finishes_with(sheet, best.lyric)
  @sheet = sheet
}
