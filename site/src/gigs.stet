// What the gig book says of each tune. A save is judged here just as if its tune were opened.
import ./covering { is_covering }
import ./finish { Finish }
import ./progress { Progress }
import ./puzzle { TuneId, compose }
import ./round { Round }
import ./songbook { Songbook }
import ./tune_names { day_of }
import ./words { Word }

pub type Standing = begun(notes_left: Int) | finished(best: Finish, par: Int)

// Gives none for a tune that has no best and no words.
pub fn Standing.of(book: Frozen<Songbook>, id: TuneId, saved: Progress) -> Standing? {
  // Whatever the save holds, a best covers its own tune, and its par is the true fewest words.
  spec puzzle = compose(book.value, id)
  claim if result is some(:finished(best, par)) {
    is_covering(best.lyric, book.words, puzzle.notes)
      and is_covering(puzzle.par_lyric, book.words, puzzle.notes)
      and par == puzzle.par_lyric.size
      and every other: List<Word> {
        if is_covering(other, book.words, puzzle.notes) { par <= other.size }
      }
  }

  round = Round(book, id, saved)
  if round.best(saved) is some(best) { return :finished(best, round.puzzle.par()) }
  if round.sheet.words().is_empty() { none } else { :begun(round.sheet.open_count()) }
}

pub type Mark = par | finished | begun

pub fn Standing.mark(self) -> Mark {
  match self {
    :finished(best, par) if best.lyric.size == par and not best.has_seen_answer => :par
    :finished(_, _) => :finished
    :begun(_) => :begun
  }
}

pub fn Standing.describe(self) -> Text {
  match self {
    :finished(best, par) => best.describe(par)
    :begun(notes_left) => "{notes_left.with_noun("note", "notes")} left"
  }
}

// The tunes that aren't a day's, and whose entries have a best or any words, with the last to
// change first. Judging a thousand would lag, so that's left until each is drawn.
pub fn other_tunes(saves: Map<TuneId, Progress>) -> List<TuneId> {
  claim every id: TuneId {
    result.has(id)
      == (day_of(id) is none
        and saves.get(id) is some(saved)
        and (saved.has_top_best() or saved.words.size > 0))
  }

  claim every later in 1..result.size {
    saves[result[later - 1]].change_number >= saves[result[later]].change_number
  }

  var ids = List<TuneId>()
  for id, saved in saves {
    if day_of(id) is none and (saved.has_top_best() or saved.words.size > 0) { ids.push(id) }
  }

  ids.sorted_by(id => (-Int(saves[id].change_number), id.length.note_count, id.seed))
}
