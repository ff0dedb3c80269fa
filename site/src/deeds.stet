// All that playing can do to a tune's saved progress.
import time { Date }
import ./bests { is_fuller, with_finish }
import ./progress { Progress, saved_words }
import ./puzzle { TuneId }
import ./round { Round }
import ./tune_names { day_of }
import ./words { Word }

// `wrote` is any change to the sheet but a finish.
pub type Deed = listened(spelling: Text) | peeked | saw_answer | wrote | finished(today: Date)

// `round` is the tune as the deed has left it, and `last_change` is the highest number of any tune.
pub fn record(edit progress: Progress, id: TuneId, round: Round, deed: Deed, last_change: u32) {
  spec before = round.best(old progress)

  // No deed loses a best, or makes it worse.
  claim if before is some(was) and round.best(progress) returns after {
    after is some(now)
      and now.lyric.size <= was.lyric.size
      and (was.has_seen_answer or not now.has_seen_answer)
  }

  // Nor does it for a fuller page that can read the saved sheet. There the best stays just as it
  // was, unless it's beaten.
  claim every fuller: List<Word> {
    if is_fuller(fuller, round.book.words)
        and (old progress).is_readable_by(fuller, round.puzzle.notes)
        and (old progress).checked_best(fuller, round.puzzle.notes) returns some(was)
        and progress.checked_best(fuller, round.puzzle.notes) returns after {
      after is some(now) and (now == was or now.beats(was))
    }
  }

  // Whatever words this page knows, every best that was saved still is.
  claim every saved in (old progress).bests() { progress.bests().has(saved) }

  // A finish is the best if it's the first, or has fewer words and isn't the first with the answer
  // seen. Nothing else changes the best, not even its hints or its mark.
  claim if round.best(progress) returns after {
    if deed is :finished(_) and round.lyric() is some(lyric) {
      if before is some(was)
          and (lyric.size >= was.lyric.size
            or (old progress.has_seen_answer and not was.has_seen_answer)) {
        after == was
      } else {
        after is some(now)
          and now.lyric == lyric
          and now.hint_count == (old progress).hint_count()
          and now.has_seen_answer == old progress.has_seen_answer
      }
    } else {
      before is none or after == before
    }
  }

  // Only a finish on the tune's own day makes that day count, and nothing takes that back.
  claim progress.was_finished_on_its_day
    == (old progress.was_finished_on_its_day
      or (deed is :finished(today) and round.sheet.is_finished() and day_of(id) == today))

  // A finished sheet may be standing in for the best, here or on a fuller page. A stand-in is just
  // the sheet and the counts, so it's kept before they change.
  progress.keep_stand_in(round.book.words, round.puzzle.notes)
  if deed is :finished(today) and round.lyric() is some(lyric) {
    if day_of(id) == today { progress.was_finished_on_its_day = true }
    finish = progress.finish_with(lyric)
    progress.set_bests(with_finish(progress.bests(), round.book.words, round.puzzle.notes, finish))
  }

  match deed {
    :listened(spelling) => progress.count_listen(spelling)
    :peeked => progress.count_peek()
    :saw_answer => progress.has_seen_answer = true
    :wrote | :finished(_) => if progress.words != saved_words(round.sheet) {
      progress.words = saved_words(round.sheet)
      progress.change_number = last_change.saturating_add(1)
    }
  }
}
