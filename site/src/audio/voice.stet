// The singer. A buzz at the melody's pitch goes through filters that are tuned like a mouth.
import math { pi, tau }
import random
import ../melody { frequency }
import ./instruments { sample_rate, samples_in, seconds_at }
import ./phonemes { Phoneme }
import ./vocal { Vocal }

// The mouth moves once a millisecond, which saves tuning the filters for every sample.
const block_size = sample_rate / 1000

// The part of a stop for which the mouth is shut.
const closure = 0.55

// A filter that rings at one pitch.
type Resonator { feedback: F64 = 0.0, damping: F64 = 0.0, last: F64 = 0.0, before_last: F64 = 0.0 }

fn Resonator.tune(edit self, hertz: F64, bandwidth: F64) {
  radius = (-pi * bandwidth / sample_rate).exp()
  @feedback = 2.0 * radius * (tau * hertz / sample_rate).cos()
  @damping = radius * radius
}

fn Resonator.ring(edit self, input: F64) -> F64 {
  output = input + @feedback * @last - @damping * @before_last
  @before_last = replace(edit @last, output)
  output
}

// The same, but it leaves the lowest pitches as loud as they were, so that several can be chained.
fn Resonator.color(edit self, input: F64) -> F64 { @ring(input * (1.0 - @feedback + @damping)) }

type Singer {
  hertz: F64,
  low: F64 = 500.0,
  middle: F64 = 1500.0,
  high: F64 = 2500.0,
  voice: F64 = 0.0,
  hiss: F64 = 0.0,
  phase: F64 = 0.0,
  power: F64 = 1.0,
  formants: List<Resonator> = List.filled(5, Resonator {}),
  teeth: Resonator = Resonator {},
}

// Each part of the mouth glides toward its place, and those glides are most of what makes a
// consonant recognizable.
fn Singer.aim(edit self, phoneme: Phoneme, progress: F64, hertz: F64) {
  is_shut = phoneme.manner == :stop and progress < closure
  is_over = progress >= 1.0
  @hertz += 0.07 * (hertz - @hertz)
  @low += 0.06 * (phoneme.low - @low)
  @middle += 0.05 * (phoneme.middle - @middle)
  @high += 0.05 * (phoneme.high - @high)
  @voice += 0.14 * ((if is_over { 0.0 } else { phoneme.voice }) - @voice)
  @hiss += 0.25 * ((if is_over or is_shut { 0.0 } else { phoneme.hiss }) - @hiss)

  for index, formant in [@low, @middle, @high, 3400.0, 4300.0] {
    @formants[index].tune(formant, 100.0 + 35.0 * F64(index))
  }

  if phoneme.hiss > 0.0 { @teeth.tune(phoneme.hiss_hertz, 1400.0) }
}

fn Singer.next_sample(edit self, noise: F64) -> F64 {
  stride = @hertz / sample_rate
  @phase += stride
  if @phase >= 1.0 { @phase -= 1.0 }

  var sung = sawtooth(@phase, stride)
  for edit formant in @formants { sung = formant.color(sung) }

  // A vowel is much louder when an overtone lands on a formant, so this evens out the level.
  @power += 0.003 * (sung * sung - @power)
  @voice * sung / (@power + 0.001).sqrt() + 0.35 * @teeth.ring(@hiss * noise)
}

// The wave's corners are rounded off, since sharp ones would add stray pitches.
fn sawtooth(phase: F64, stride: F64) -> F64 {
  just_after = max(1.0 - phase / stride, 0.0)
  just_before = max(1.0 - (1.0 - phase) / stride, 0.0)
  2.0 * phase - 1.0 + just_after * just_after - just_before * just_before
}

// The samples begin at `vocal.start()`.
pub fn sing(vocal: Vocal) -> List<F64> {
  var singer = Singer { hertz: frequency(vocal.pitches[0].step) }
  var rng = random.new(0), previous = 0.0
  var samples = List<F64>()
  while samples.size < samples_in(vocal.end() - vocal.start()) {
    now = vocal.start() + seconds_at(samples.size)
    timed = vocal.timeline.last_where(it => it.at <= now) else vocal.timeline[0]
    pitch = vocal.pitches.last_where(it => it.at <= now) else vocal.pitches[0]

    // The vibrato grows as a note is held.
    vibrato = 0.03 * (now - pitch.at).clamp(0.0, 0.6) * (tau * 5.5 * now).sin()
    singer.aim(
      timed.phoneme,
      (now - timed.at) / timed.seconds,
      frequency(pitch.step) * (1.0 + vibrato),
    )
    for _ in 0..block_size {
      white = rng.float()
      samples.push(vocal.loudness * singer.next_sample(white - replace(edit previous, white)))
    }
  }

  samples
}
