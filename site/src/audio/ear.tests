// Lets a test listen to samples.
import math { tau }
import ../melody { frequency }
import ./instruments { samples_in, seconds_at }

pub fn excerpt(samples: [F32], at: F64, seconds: F64) -> List<F64> {
  samples[samples_in(at)..samples_in(at + seconds)].map(sample => F64(sample))
}

// How much of a pitch there is in the samples.
pub fn strength(samples: [F64], hertz: F64) -> F64 {
  var along = 0.0, across = 0.0
  for index, sample in samples {
    along += sample * (tau * hertz * seconds_at(index)).cos()
    across += sample * (tau * hertz * seconds_at(index)).sin()
  }

  along.hypot(across) / F64(samples.size)
}

// The name of the strongest white key, from the C below middle C to the top of the staff.
pub fn note_heard(samples: [F64]) -> Text {
  strongest =
    List.filled_by(18, step => step).max_by(step => strength(samples, frequency(step - 7))) else 0
  "{Char("CDEFGAB"[strongest % 7])}"
}

pub fn loudness(samples: [F64]) -> F64 { (samples.sum(it => it * it) / F64(samples.size)).sqrt() }
