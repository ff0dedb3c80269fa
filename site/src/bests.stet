// Pages from different releases share a save, and may not know each other's words. So a tune keeps
// every finish that has been a page's best, in order of merit.
import ./covering { is_covering }
import ./finish { Finish, SavedFinish }
import ./words { Note, Word }

pub spec fn are_unusable(bests: [SavedFinish], listed: [Word], tune: [Note]) -> Bool {
  every saved in bests {
    every finish: Finish { not saved.reads_as(finish, listed, tune) }
  }
}

// A page's best is the first that's a covering by its own words.
pub spec fn is_best_of(best: Finish, bests: [SavedFinish], listed: [Word], tune: [Note]) -> Bool {
  any rank, saved in bests {
    saved.reads_as(best, listed, tune) and are_unusable(bests[..rank], listed, tune)
  }
}

pub data Ranked { rank: Int, finish: Finish }

pub fn first_usable(bests: [SavedFinish], listed: [Word], tune: [Note]) -> Ranked? {
  claim every best: Finish {
    is_best_of(best, bests, listed, tune) == (result is some(found) and found.finish == best)
  }

  claim if result is some(best) {
    0 <= best.rank < bests.size
      and bests[best.rank].reads_as(best.finish, listed, tune)
      and are_unusable(bests[..best.rank], listed, tune)
  } else {
    are_unusable(bests, listed, tune)
  }

  for rank, saved in bests {
    invariant are_unusable(bests[..rank], listed, tune)

    if saved.checked(listed, tune) is some(finish) { return Ranked { rank, finish } }
  }

  none
}

// Adds a finish at the bottom, where it's the best only for a page that can use no other. It adds
// no lyric twice, since a sheet with an unknown word is offered again at each hint.
pub fn with_fallback(bests: [SavedFinish], finish: Finish) -> List<SavedFinish> {
  claim result.size > 0 and every saved in bests { result.has(saved) }
  claim every listed: List<Word> {
    every tune: List<Note> {
      if are_unusable(bests, listed, tune) {
        if is_covering(finish.lyric, listed, tune) {
          is_best_of(finish, result, listed, tune)
        } else {
          are_unusable(result, listed, tune)
        }
      } else {
        every was: Finish {
          if is_best_of(was, bests, listed, tune) { is_best_of(was, result, listed, tune) }
        }
      }
    }
  }

  saved = finish.saved()
  if bests.find_where(it => it.lyric == saved.lyric) is some(rank) {
    // The same lyric is already there, so any page that could use this one has a best.
    spec twin = Finish {
      lyric: finish.lyric,
      hint_count: bests[rank].hint_count,
      has_seen_answer: bests[rank].has_seen_answer,
    }

    prove every listed: List<Word> {
      every tune: List<Note> {
        if is_covering(finish.lyric, listed, tune) { bests[rank].reads_as(twin, listed, tune) }
      }
    }

    return bests
  }

  bests + [saved]
}

// If the finish is this page's new best, it goes above the old one, and then climbs past those that
// the page can't show, for as long as it beats them.
pub fn with_finish(
  bests: [SavedFinish],
  listed: [Word],
  tune: [Note],
  finish: Finish,
) -> List<SavedFinish> {
  proved require is_covering(finish.lyric, listed, tune)
  claim every saved in bests { result.has(saved) }
  claim if first_usable(bests, listed, tune) is some(was) and not finish.beats(was.finish) {
    result == bests
  } else {
    is_best_of(finish, result, listed, tune)
  }

  // A page that knows more words keeps its best, unless this beats it.
  claim every more: List<Word> {
    every was: Finish {
      if (every word in listed { more.has(word) }) and is_best_of(was, bests, more, tune) {
        is_best_of(was, result, more, tune)
          or (is_best_of(finish, result, more, tune) and finish.beats(was))
      }
    }
  }

  saved = finish.saved()
  var rank = bests.size
  if first_usable(bests, listed, tune) is some(best) {
    if not saved.beats(bests[best.rank]) { return bests }
    rank = best.rank
  }

  spec start = rank
  while rank > 0 and saved.beats(bests[rank - 1]) {
    invariant 0 <= rank <= start and every passed in rank..start { saved.beats(bests[passed]) }

    rank -= 1
  }

  ranked = bests[..rank] + [saved] + bests[rank..]
  prove ranked[rank].reads_as(finish, listed, tune) and ranked[..rank] == bests[..rank]
  ranked
}
