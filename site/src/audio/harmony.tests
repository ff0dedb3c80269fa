import ../words { Note }

fn quarter_notes(steps: [Int]) -> List<Tone> {
  List.filled_by(steps.size, index => Tone {
    note: Note.all[(steps[index] + 2) % 7],
    step: steps[index],
    start: 2 * index,
    length: 2,
  })
}

test "each chord holds the notes above it" {
  // These are C E, F A, G B and A C.
  expect chords_for(quarter_notes([0, 2, 3, 5, 4, 6, 5, 7]))
    == [:c_major, :f_major, :g_major, :a_minor]
}

test "the backing singer keeps to the chord" {
  expect [0, 2, 4].map(step => Chord.c_major.step_above(step)) == [2, 4, 7]
}
