import ./helpers { words_in, written }
import ./progress { SavedWord }

fn round_with(saved: [SavedWord]) -> Round {
  book = Songbook(words_in("face of a cry he"), 1)
  var progress = Progress()
  progress.words = saved
  Round(Frozen.of(book), TuneId { length: :jingle, seed: 1 }, progress)
}

test "an unlisted word that would beat par can be neither typed nor loaded" {
  var round = round_with([SavedWord { start: 0, spelling: "facetoface" }])
  expect round.enter("facetoface") == :refused(:not_listed)
  expect round.sheet.open_count() == 8 and round.puzzle.par() == 2
}

test "a round goes on from its saved words" {
  var round = round_with([SavedWord { start: 4, spelling: "of" }])
  expect written(round.plan().lyric) == "face of a cry he"
  round.remove(4)
  for _ in 0..2 { expect round.enter("face") is some(:fits(_, _)) }
  expect round.lyric().map(lyric => written(lyric)) == "face face"
}

test "the cursor stops at each end of the tune" {
  (note, cursor) = each((-1, 0), (3, 3), (8, 7))
  var round = round_with([])
  round.move_to(note)
  expect round.sheet.cursor == cursor
}
