import ../helpers { word }
import ../melody { tones_for }
import ../words { sound_of }
import ./ear { excerpt, note_heard }

// Listens to the rendered sound for each note, and writes a dot for each thump.
fn heard_in(score: Score) -> Text {
  samples = score.render()
  score.hits
    .sorted_by(hit => hit.at)
    .map(hit => {
      if hit.instrument == :thump { "·" } else { note_heard(excerpt(samples, hit.at + 0.08, 0.12)) }
    })
    .join("")
}

test "CABBAGE comes through whole, and DRAGON has thumps between its notes" {
  tones = tones_for(sound_of("cabbagedag"), 1)
  expect heard_in(one_word(tones, word("cabbage"), 0)) == "CABBAGE"
  expect heard_in(one_word(tones, word("dragon"), 7)) == "D·AG··"
}

test "the whole tune has every note, and the thumps of the words so far" {
  var sheet = Sheet(sound_of("agefcdag"))
  tones = tones_for(sheet.tune, 1)
  expect heard_in(whole_tune(tones, sheet, 0.25)) == "AGEFCDAG"
  expect sheet.place(word("spaghetti"), 0) and sheet.place(word("dragon"), 5)
  expect heard_in(whole_tune(tones, sheet, 0.25)) == "··AG·E···FCD·AG··"
}

test "a typed letter sounds its own note, whether or not the tune wants it" {
  sheet = Sheet(sound_of("dag"))
  (typed, expected) = each(("d", "D"), ("dr", "·"), ("dra", "A"), ("drub", "B"), ("do e", "E"))
  draft = Preview.of(sheet, typed.cut(' ').0)
  expect heard_in(one_letter(tones_for(sheet.tune, 1), draft, typed[typed.size - 1])) == expected
}
