// What the gig book says of each tune. A save is judged here just as if its tune were opened.
import ./covering { is_covering }
import ./finish { Finish }
import ./progress { Progress }
import ./puzzle { TuneId, compose }
import ./round { Round }
import ./songbook { Songbook }
import ./words { Word }

pub type Standing = begun(notes_left: Int) | finished(best: Finish, par: Int)

// Gives none for a tune that has no best and no words.
pub fn Standing.of(book: Frozen<Songbook>, id: TuneId, saved: Progress) -> Standing? {
  // Whatever the save holds, a best covers its own tune, and its par is the true fewest words.
  spec puzzle = compose(book.value, id)
  claim if result is some(:finished(best, par)) {
    is_covering(best.lyric, book.words, puzzle.notes)
      and is_covering(puzzle.par_lyric, book.words, puzzle.notes)
      and par == puzzle.par_lyric.size
      and every other: List<Word> {
        if is_covering(other, book.words, puzzle.notes) { par <= other.size }
      }
  }

  // Writing the tune is the slow part.
  if saved.words.is_empty() and saved.best is none { return none }
  round = Round(book, id, saved)
  if round.best(saved) is some(best) { return :finished(best, round.puzzle.par()) }
  if round.sheet.words().is_empty() { none } else { :begun(round.sheet.open_count()) }
}

pub type Mark = par | finished | begun

pub fn Standing.mark(self) -> Mark {
  match self {
    :finished(best, par) if best.lyric.size == par and not best.has_seen_answer => :par
    :finished(_, _) => :finished
    :begun(_) => :begun
  }
}
