import ../helpers { words_in }
import ./ear { loudness, strength }
import ./vocal { Pitch }

// The middle of a one-note word.
fn held(spelling: Str, step: Int) -> List<F64> {
  vocal = Vocal(words_in(spelling), [Pitch { at: 1.0, seconds: 0.6, step }], 0.2)
  sing(vocal)[samples_in(0.17)..samples_in(0.27)]
}

test "the singer is on pitch, and about as loud on every note" {
  step = each(-7..=3)
  samples = held(each("ma", "me"), step)
  for neighbor in [step - 2, step + 2] {
    expect strength(samples, frequency(step)) > 3.0 * strength(samples, frequency(neighbor))
  }

  expect 0.17 < loudness(samples) < 0.23
}

test "UH is strongest in its low overtones, and EE in its high ones" {
  (uh, ee) = (held("ma", -7), held("me", -7))
  (low, high) = (5.0 * frequency(-7), 18.0 * frequency(-7))
  expect strength(uh, low) > 2.0 * strength(ee, low)
  expect strength(ee, high) > 2.0 * strength(uh, high)
}
