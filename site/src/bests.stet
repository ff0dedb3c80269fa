// Pages from different releases share a save, and may not know each other's words. So a tune keeps
// every finish that has been a page's best, in order of merit.
import ./covering { is_covering }
import ./finish { Finish, SavedFinish }
import ./words { Note, Word }

// A page is fuller than another if it knows all the same words, and perhaps more, as one from a
// later release does.
pub spec fn is_fuller(fuller: [Word], listed: [Word]) -> Bool {
  every word in listed { fuller.has(word) }
}

pub spec fn are_unusable(bests: [SavedFinish], listed: [Word], tune: [Note]) -> Bool {
  every saved in bests {
    every finish: Finish { not saved.reads_as(finish, listed, tune) }
  }
}

// A page's best is the first that's a covering by its own words.
pub spec fn is_best_of(best: Finish, bests: [SavedFinish], listed: [Word], tune: [Note]) -> Bool {
  any rank, saved in bests {
    saved.reads_as(best, listed, tune) and are_unusable(bests[..rank], listed, tune)
  }
}

// The page's best is `was`, or one that beats it.
pub spec fn is_no_worse_than(
  was: Finish,
  bests: [SavedFinish],
  listed: [Word],
  tune: [Note],
) -> Bool {
  any now: Finish {
    is_best_of(now, bests, listed, tune) and (now == was or now.beats(was))
  }
}

pub data Ranked { rank: Int, finish: Finish }

pub fn first_usable(bests: [SavedFinish], listed: [Word], tune: [Note]) -> Ranked? {
  claim every best: Finish {
    is_best_of(best, bests, listed, tune) == (result is some(found) and found.finish == best)
  }

  claim if result is some(best) {
    0 <= best.rank < bests.size
      and bests[best.rank].reads_as(best.finish, listed, tune)
      and are_unusable(bests[..best.rank], listed, tune)
  } else {
    are_unusable(bests, listed, tune)
  }

  for rank, saved in bests {
    invariant are_unusable(bests[..rank], listed, tune)

    if saved.checked(listed, tune) is some(finish) { return Ranked { rank, finish } }
  }

  none
}

// Puts a finish in at `start`, from where it climbs past each best that it beats.
fn with_climber(bests: [SavedFinish], start: Int, saved: SavedFinish) -> List<SavedFinish> {
  proved require 0 <= start <= bests.size
  claim any rank in 0..=start {
    result == bests[..rank] + [saved] + bests[rank..]
      and result[rank] == saved
      and result[..rank] == bests[..rank]
      and every passed in rank..start { saved.beats(bests[passed]) }
  }

  var rank = start
  while rank > 0 and saved.beats(bests[rank - 1]) { rank -= 1 }
  bests[..rank] + [saved] + bests[rank..]
}

// Adds a finish that stood in for a best, which climbs from the bottom. It adds no lyric twice,
// since a sheet with an unknown word is offered again at each hint.
pub fn with_stand_in(bests: [SavedFinish], finish: Finish) -> List<SavedFinish> {
  claim result.size > 0 and every saved in bests { result.has(saved) }
  claim every listed: List<Word> {
    every tune: List<Note> {
      if are_unusable(bests, listed, tune) {
        if is_covering(finish.lyric, listed, tune) {
          is_best_of(finish, result, listed, tune)
        } else {
          are_unusable(result, listed, tune)
        }
      } else {
        every was: Finish {
          if is_best_of(was, bests, listed, tune) {
            is_best_of(was, result, listed, tune)
              or (is_best_of(finish, result, listed, tune) and finish.beats(was))
          }
        }
      }
    }
  }

  saved = finish.saved()
  if bests.find_where(it => it.lyric == saved.lyric) is some(place) {
    // The same lyric is already there, so any page that could use this one has a best.
    spec twin = Finish {
      lyric: finish.lyric,
      hint_count: bests[place].hint_count,
      has_seen_answer: bests[place].has_seen_answer,
    }

    prove every listed: List<Word> {
      every tune: List<Note> {
        if is_covering(finish.lyric, listed, tune) { bests[place].reads_as(twin, listed, tune) }
      }
    }

    return bests
  }

  with_climber(bests, bests.size, saved)
}

// If the finish is this page's new best, it goes above the old one, and then climbs past those that
// the page can't show, for as long as it beats them.
pub fn with_finish(
  bests: [SavedFinish],
  listed: [Word],
  tune: [Note],
  finish: Finish,
) -> List<SavedFinish> {
  proved require is_covering(finish.lyric, listed, tune)
  claim every saved in bests { result.has(saved) }
  claim if first_usable(bests, listed, tune) is some(was) and not finish.beats(was.finish) {
    result == bests
  } else {
    is_best_of(finish, result, listed, tune)
  }

  // A fuller page keeps its best, unless this beats it.
  claim every fuller: List<Word> {
    every was: Finish {
      if is_fuller(fuller, listed) and is_best_of(was, bests, fuller, tune) {
        is_best_of(was, result, fuller, tune)
          or (is_best_of(finish, result, fuller, tune) and finish.beats(was))
      }
    }
  }

  saved = finish.saved()
  var start = bests.size
  if first_usable(bests, listed, tune) is some(best) {
    if not saved.beats(bests[best.rank]) { return bests }
    start = best.rank
  }

  with_climber(bests, start, saved)
}
