// A score says what to play and when, in seconds. Rendering it gives the samples.
import ../melody { frequency }
import ./instruments { Instrument, overdrive, samples_in }
import ./vocal { Vocal }
import ./voice { sing }

// The basement's echoes, each as a delay and a strength.
const echoes = [(0.037, 0.16), (0.083, 0.12), (0.131, 0.08), (0.197, 0.05)]
const echo_seconds = 0.2

pub data Hit { instrument: Instrument, at: F64, seconds: F64, step: Int = 0 }

// What to show from a moment on. That may be a note of the tune, which may be sung, and a letter at
// the door.
pub data Cue { at: F64, note: Int? = none, is_sung: Bool = false, letter: u8? = none }

pub data Score { hits: List<Hit> = [], vocals: List<Vocal> = [], cues: List<Cue> = [] }

pub fn Score.seconds(self) -> F64 { @hits.map(hit => hit.at + hit.seconds).max() else 0.0 }

pub fn Score.render(self) -> List<F32> {
  var mix = List.filled(samples_in(@seconds() + echo_seconds), 0.0)

  // A band repeats itself, so each different note is only worked out once.
  var struck = Map<(Instrument, Int, Int), List<F64>>()
  for hit in @hits {
    sound = (hit.instrument, hit.step, samples_in(hit.seconds))
    if not struck.has(sound) {
      struck[sound] = hit.instrument.strike(frequency(hit.step), hit.seconds)
    }

    add_to(edit mix, hit.at, struck.get(sound) else panic("it has just been struck"))
  }

  for vocal in @vocals { add_to(edit mix, vocal.start(), sing(vocal)) }

  in_basement(mix).map(sample => F32(overdrive(sample)))
}

fn add_to(edit mix: [F64], at: F64, samples: [F64], strength: F64 = 1.0) {
  start = samples_in(at)
  for index in 0..min(samples.size, mix.size - start) {
    mix[start + index] += strength * samples[index]
  }
}

fn in_basement(dry: [F64]) -> List<F64> {
  var wet: List<F64> = dry
  for (delay, strength) in echoes { add_to(edit wet, delay, dry, strength: strength) }
  wet
}
