// Makes each instrument's sound from sine waves and noise.
import math { tau }
import random

pub const sample_rate = 32_000

// Every sound fades in and out over these many seconds, or it would click.
const attack = 0.003
const release = 0.04

// `decay` is how fast a sound dies away. One of 2 falls to about a third in half a second.
pub table Instrument | loudness: F64 | decay: F64 {
  leak               | 0.42          | 2.2
  thump              | 0.5           | 28.0
  sticks             | 0.35          | 90.0
  kick               | 0.5           | 16.0
  snare              | 0.3           | 20.0
  hat                | 0.06          | 60.0
  crash              | 0.08          | 2.5
  bass               | 0.2           | 2.5
  guitar             | 0.085         | 2.0
  organ              | 0.04          | 0.6
  lead               | 0.17          | 1.2
}

pub fn samples_in(seconds: F64) -> Int { (seconds * sample_rate).round().to_int_clamped(0) }

pub fn seconds_at(sample: Int) -> F64 { F64(sample) / sample_rate }

// One note, from its start to its end. Drums ignore the pitch.
pub fn Instrument.strike(self, hertz: F64, seconds: F64) -> List<F64> {
  var rng = random.new(0), previous = 0.0
  var samples = List<F64>()
  for sample in 0..samples_in(seconds) {
    time = seconds_at(sample)

    // Subtracting the last random number takes out the rumble, and leaves a hiss.
    white = rng.float()
    hiss = white - replace(edit previous, white)
    fade = min(time / attack, 1.0) * min((seconds - time) / release, 1.0)
    samples.push(@wave(tau * hertz * time, time, hiss) * @loudness * fade * (-@decay * time).exp())
  }

  samples
}

fn Instrument.wave(self, phase: F64, time: F64, hiss: F64) -> F64 {
  match self {
    // A note that has come through a door has few overtones left.
    :leak => (phase + 0.9 * phase.sin() / (1.0 + 5.0 * time)).sin()
    :thump => drum_skin(time, 210.0, 75.0)
    :sticks => (tau * 1900.0 * time).sin() + 0.4 * hiss
    :kick => drum_skin(time, 170.0, 48.0)
    :snare => 0.5 * drum_skin(time, 300.0, 185.0) + hiss
    :hat | :crash => hiss + hiss * (tau * 7300.0 * time).sin()
    :bass => (phase + (0.9 + 1.6 / (1.0 + 14.0 * time)) * phase.sin()).sin()
    // Two strings that are nearly an octave apart growl when the amplifier clips them.
    :guitar => overdrive(5.0 * (phase.sin() + (2.004 * phase).sin()))
    :organ => phase.sin() + 0.6 * (2.0 * phase).sin() + 0.3 * (4.003 * phase).sin()
    :lead =>
      overdrive(4.0 * (phase + 0.7 * phase.sin() + min(time, 0.5) * (tau * 6.0 * time).sin()).sin())
  }
}

// A drum's pitch falls quickly after it's hit.
fn drum_skin(time: F64, from_hertz: F64, to_hertz: F64) -> F64 {
  fall = 35.0
  (tau * (to_hertz * time + (from_hertz - to_hertz) * (1.0 - (-fall * time).exp()) / fall)).sin()
}

// Leaves a quiet signal almost as it is, and bends a loud one to stay between -1 and 1.
pub fn overdrive(signal: F64) -> F64 { signal / (1.0 + signal * signal).sqrt() }
