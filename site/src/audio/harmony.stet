// Chooses chords for a melody. They all keep to the white keys, as the melody does.
import ../melody { Tone }

pub const eighths_in_chord = 4

// A root is in steps above C. Where chords fit equally well, the band takes the earlier.
pub table Chord | root: Int {
  c_major       | 0
  a_minor       | 5
  f_major       | 3
  g_major       | 4
  d_minor       | 1
  e_minor       | 2
}

pub fn Chord.has(self, step: Int) -> Bool { (step - @root).floor_mod(7) is 0 | 2 | 4 }

// The note for a backing singer, which is the chord's nearest that's at least a third above.
pub fn Chord.step_above(self, step: Int) -> Int {
  var above = step + 2
  while not @has(above) { above += 1 }
  above
}

// One chord for each half of a bar.
pub fn chords_for(tones: [Tone]) -> List<Chord> {
  steps = tones.flat_map(tone => List.filled(tone.length, tone.step))
  var chords = List<Chord>()
  for half_bar in steps.chunks(eighths_in_chord) {
    previous = chords.last()
    chords.push(Chord.all.min_by(chord => -fit(chord, half_bar, previous)) else :c_major)
  }

  chords
}

// Holding the melody's notes matters most. After that, it helps to have the note on the beat, and
// either to have it as the root or to save a change of chord.
fn fit(chord: Chord, steps: [Int], previous: Chord?) -> Int {
  bonuses = [chord.has(steps[0]), steps[0] % 7 == chord.root, previous == chord]
  4 * steps.count(step => chord.has(step)) + bonuses.count(bonus => bonus)
}
