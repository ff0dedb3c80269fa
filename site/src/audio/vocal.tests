import ../helpers { words_in }

// When each sound starts, if the notes come one a second.
fn timing(text: Str, note_count: Int) -> Text {
  pitches = List.filled_by(note_count, note => Pitch { at: F64(note + 1), seconds: 1.0, step: 0 })
  Vocal(words_in(text), pitches, 1.0).timeline
    .map(it => "{it.phoneme.name} {it.at.to_fixed(3)}")
    .join(", ")
}

test "each word's vowels start on its own notes" {
  expect timing("cabbage egg", 10)
    == "k 0.925, a 1.000, b 3.925, ih 4.000, j 7.925, eh 8.000, g 10.925"
}

test "syllables share a note if they have to" {
  expect timing("pizza", 1) == "p 0.925, ih 1.000, z 1.425, uh 1.500"
}
