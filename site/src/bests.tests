// Plays one tune on pages that know different words and share a save, and compares each page's best
// with a plain model.
import time
import ./deeds { Deed, record }
import ./helpers { words_in }
import ./progress { Progress }
import ./puzzle { TuneId }
import ./round { Round }
import ./songbook { Songbook }

// The tune is F A C E F A C E, since FACE is the only favorite.
const jingle = TuneId { length: :jingle, seed: 1 }

// Two of these pages each have a word that the other lacks.
table Release | extra_words: Str {
  first       | ""
  with_ace    | "ace"
  with_far    | "far"
  latest      | "ace far ice"
}

fn open(release: Release, saved: Progress) -> Round {
  Round(Frozen.of(Songbook(words_in("face of a cry he {release.extra_words}"), 1)), jingle, saved)
}

// The ways to sing F A C E.
table Half    | words: Str {
  of_a_cry_he | "of a cry he"
  of_a_ice    | "of a ice"
  far_cry_he  | "far cry he"
  of_ace      | "of ace"
  far_ice     | "far ice"
  face        | "face"
}

type Move = sing(Half, Half) | peek | see_answer | start_over | bring_back

// Makes a move as the page would, and gives the lyric if that's a finish.
fn play(edit saved: Progress, release: Release, move: Move) -> List<Word>? {
  var round = open(release, saved), deed = Deed.wrote
  match move {
    :sing(first, second) => {
      round.load(Progress())
      for word in "{first.words} {second.words}".words() { _ = round.enter(word) }
      if round.lyric() is not none { deed = :finished(time.date(Clock.now())) }
    }
    :peek => deed = :peeked
    :see_answer => deed = :saw_answer
    :start_over => round.load(Progress())
    :bring_back => round.bring_back(saved)
  }

  record(edit saved, jingle, round, deed, 0)
  if deed is :finished(_) { round.lyric() } else { none }
}

fn by_usual_rule(best: Finish?, later: Finish) -> Finish {
  was = best else return later
  is_spoiled = later.has_seen_answer and not was.has_seen_answer
  if later.lyric.size < was.lyric.size and not is_spoiled { later } else { was }
}

// This leaves out a finished sheet that's only standing in for a best.
fn best_on(release: Release, saved: Progress) -> Finish? {
  var erased = copy saved
  erased.words = []
  open(release, saved).best(erased)
}

fn play_against_model(moves: [(Release, Move)]) {
  var saved = Progress(), true_best: Finish? = none, hint_count = 0, has_seen_answer = false
  for (release, move) in moves {
    before = copy saved
    if play(edit saved, release, move) is some(lyric) {
      finish = Finish { lyric, hint_count, has_seen_answer }
      true_best = by_usual_rule(true_best, finish)

      // A best that this page can't show doesn't stand in the finish's way.
      expect best_on(release, saved) == by_usual_rule(open(release, before).best(before), finish)
    }

    if move is :peek { hint_count += 1 }
    if move is :see_answer { has_seen_answer = true }
    expect open(:latest, saved).best(saved) == true_best
    for page in Release.all {
      was = best_on(page, before) else continue
      expect best_on(page, saved) is some(now) and by_usual_rule(was, now) == now
    }
  }
}

test "no page's play harms a best, whatever words each page knows" (moves: List<(Release, Move)>) {
  play_against_model(moves)
}

test "a stand-in that's been kept isn't passed by a worse finish" {
  play_against_model([
    (:with_ace, :sing(:of_a_cry_he, :of_ace)),
    (:latest, :sing(:face, :far_ice)),
    (:latest, :sing(:far_cry_he, :face)),
    (:first, :bring_back),
    (:with_ace, :sing(:face, :of_a_cry_he)),
  ])
}
