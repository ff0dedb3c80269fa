import ./words { sound_of }

test "each note takes the octave nearest to the one before, and stays on the staff" {
  expect tones_for(sound_of("cdefgedc"), 1).map(tone => tone.step) == [7, 8, 9, 10, 4, 2, 1, 0]
}

test "every rhythm fills its bar" {
  for bar in calls { expect bar.sum() == eighths_in_bar }
  for bar in answers { expect bar.sum() == eighths_in_bar }
}

test "the band is in tune" {
  expect frequency(5) == 440.0 and frequency(-2) == 220.0
  expect [0, 1, 2, 3, 4, 6, 7].map(step => frequency(step).to_fixed(0)).join(" ")
    == "262 294 330 349 392 494 523"
}
