import ../helpers { words_in }
import ../melody { tones_for }
import ../words { sound_of }
import ./ear { excerpt, loudness, note_heard }

fn song_in(style: Style) -> Score {
  arrange(style, tones_for(sound_of("dragon badge"), 1), words_in("dragon badge"))
}

test "the melody comes three times, with the player's words in the verse and the chorus" {
  song = song_in(:disco)
  expect song.cues.filter_map(cue => cue.note) == List.filled_by(24, index => index % 8)
  sung = song.vocals.map(vocal => vocal.timeline.map(it => it.phoneme.name).join(" "))
  expect sung == List.filled(3, "d r a g ah n b a j")
}

test "the verse and the solo sound each note as its cue comes" {
  song = song_in(:garage)
  expect song.vocals[0].pitches.map(pitch => pitch.at) == song.cues[..8].map(cue => cue.at)
  expect song.vocals[0].pitches.map(pitch => "CDEFGAB"[pitch.step.floor_mod(7)]) == "DAGBADGE".bytes

  solo = Score { hits: song.hits.filter(hit => hit.instrument == :lead) }.render()
  expect song.cues[8..16].map(cue => note_heard(excerpt(solo, cue.at + 0.05, 0.12))).join("")
    == "DAGBADGE"
}

test "every style is loud enough all the way through, never clips, and ends in silence" {
  song = song_in(each(Style.all))
  samples = song.render()
  expect samples.all(sample => sample.abs() < 0.95)
  expect samples[samples.size - 1].abs() < 0.001
  for cue in song.cues { expect 0.1 < loudness(excerpt(samples, cue.at, 0.2)) < 0.4 }
}
