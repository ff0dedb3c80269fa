// Gives a tune's letters their octaves and their rhythm. Neither depends on where the hidden words
// begin, so the music gives nothing away.
import random
import ./words { Note }

pub const notes_in_bar = 4
pub const eighths_in_bar = 8

// Steps count up the white keys from middle C. This one is the F on the staff's top line.
const highest_step = 10
const middle_step = 5

// Bars take turns to call and to answer. These are their notes' lengths, in eighths.
const calls = [[2, 2, 2, 2], [3, 1, 2, 2], [2, 2, 3, 1], [3, 1, 3, 1], [1, 2, 3, 2], [3, 3, 1, 1]]
const answers = [[1, 1, 2, 4], [2, 1, 1, 4], [1, 2, 1, 4]]

// Its start and its length are in eighths.
pub data Tone { note: Note, step: Int, start: Int, length: Int }

pub fn tones_for(notes: [Note], seed: Int) -> List<Tone> {
  claim result.map(tone => tone.note) == notes
  claim every tone in result { tone.step % 7 == lowest_step(tone.note) }

  var rng = random.new(seed)
  rhythm = [calls[rng.below(calls.size)], answers[rng.below(answers.size)]]

  var tones = List<Tone>(), step = middle_step, start = 0
  for index, note in notes {
    length = rhythm[index / notes_in_bar % 2][index % notes_in_bar]
    step = nearest_step(note, step)
    tones.push(Tone { note, step, start, length })
    start += length
  }

  tones
}

pub table lowest_step(note: Note) -> Int {
  :c => 0
  :d => 1
  :e => 2
  :f => 3
  :g => 4
  :a => 5
  :b => 6
}

fn nearest_step(note: Note, previous: Int) -> Int {
  low = lowest_step(note)
  high = low + 7
  if high <= highest_step and (high - previous).abs() < (low - previous).abs() { high } else { low }
}

// A step's pitch in hertz. Steps below middle C are negative.
pub fn frequency(step: Int) -> F64 {
  above_middle_c = 12 * step.floor_div(7) + [0, 2, 4, 5, 7, 9, 11][step.floor_mod(7)]
  440.0 * (F64(above_middle_c - 9) / 12.0).exp2()
}
