// The song that's heard once the door is open. The drummer counts in, and the band goes through the
// melody three times: as a verse, as a guitar solo, and as a chorus in harmony.
import ../melody { Tone, eighths_in_bar }
import ../words { Word }
import ./harmony { Chord, chords_for, eighths_in_chord }
import ./instruments { Instrument }
import ./score { Cue, Hit, Score }
import ./vocal { Pitch, Vocal }

const octave = 7
const lead_loudness = 0.24
const backing_loudness = 0.13

// A pattern has a character for each eighth of a bar, where a dot is a rest. The bass's digits are
// steps above the chord's root, and the guitar's say how many eighths a chord rings for.
pub table Style | label: Str | tempo: F64 | kick: Str | snare: Str | hat: Str | bass: Str
    | guitar: Str {
  garage | "garage rock"  | 126 | "x...xx.." | "..x...x." | "xxxxxxxx" | "00000004" | "2.112.11"
  disco  | "disco"        | 118 | "x.x.x.x." | "..x...x." | ".x.x.x.x" | "07070707" | "..1..1.1"
  ska    | "ska"          | 132 | "x...x..." | "..x...x." | "xxxxxxxx" | "0.2.0.4." | ".1.1.1.1"
  ballad | "power ballad" | 100 | "x..x...." | "....x..." | "x.x.x.x." | "0..00..4" | "4...4..."
  polka  | "polka"        | 138 | "x.x.x.x." | ".x.x.x.x" | "........" | "0.4.0.4." | ".1.1.1.1"
}

pub fn Style.for_seed(seed: Int) -> Style { Style.all[seed % Style.all.size] }

pub fn Style.eighth_seconds(self) -> F64 { 30.0 / @tempo }

pub fn arrange(style: Style, tones: [Tone], lyric: [Word]) -> Score {
  var song = Song { style, tones, chords: chords_for(tones) }
  length = tones.sum(tone => tone.length)
  verse = eighths_in_bar
  (solo, chorus) = (verse + length, verse + 2 * length)

  for beat in 0..eighths_in_bar by 2 { song.hit(:sticks, beat, 1) }
  for start in [verse, solo, chorus] {
    song.add_backing(start, length)
    for note, tone in tones {
      song.score.cues.push(Cue {
        at: song.seconds(start + tone.start),
        note,
        is_sung: start != solo,
      })
    }
  }

  song.add_vocal(verse, lyric, lead_loudness, tones.map(tone => tone.step))

  for tone in tones {
    song.hit(:lead, solo + tone.start, tone.length, step: tone.step)
  }

  song.add_organ(solo)

  harmony = tones.map(tone => song.chord_at(tone.start).step_above(tone.step))
  song.add_vocal(chorus, lyric, lead_loudness, tones.map(tone => tone.step))
  song.add_vocal(chorus, lyric, backing_loudness, harmony)
  song.add_organ(chorus)
  song.add_ending(chorus + length)
  song.score
}

// A score that's being written. Its methods count time in eighths.
type Song { style: Style, tones: List<Tone>, chords: List<Chord>, score: Score = Score {} }

fn Song.seconds(self, eighths: Int) -> F64 { F64(eighths) * @style.eighth_seconds() }

fn Song.chord_at(self, eighth: Int) -> Chord { @chords[eighth / eighths_in_chord] }

fn Song.hit(edit self, instrument: Instrument, start: Int, length: Int, step: Int = 0) {
  @score.hits.push(Hit { instrument, at: @seconds(start), seconds: @seconds(length), step })
}

fn Song.strum(edit self, chord: Chord, start: Int, length: Int) {
  for above in [0, 4] {
    @hit(:guitar, start, length, step: chord.root + above - octave)
  }
}

fn Song.add_backing(edit self, start: Int, length: Int) {
  @hit(:crash, start, eighths_in_bar)
  for eighth in 0..length {
    (now, place, chord) = (start + eighth, eighth % eighths_in_bar, @chord_at(eighth))
    is_fill = eighth >= length - 3
    if @style.kick[place] == 'x' { @hit(:kick, now, 1) }
    if @style.snare[place] == 'x' or is_fill { @hit(:snare, now, 1) }
    if @style.hat[place] == 'x' { @hit(:hat, now, 1) }
    if @style.guitar[place].to_digit(10) is some(ringing) { @strum(chord, now, ringing) }
    if @style.bass[place].to_digit(10) is some(above) {
      @hit(:bass, now, 1, step: chord.root + above - 2 * octave)
    }
  }
}

// The singers are an octave below the staff, where their words are easier to make out.
fn Song.add_vocal(edit self, start: Int, lyric: [Word], loudness: F64, steps: [Int]) {
  pitches = List.filled_by(steps.size, index => Pitch {
    at: @seconds(start + @tones[index].start),
    seconds: @seconds(@tones[index].length),
    step: steps[index] - octave,
  })

  @score.vocals.push(Vocal(lyric, pitches, loudness))
}

fn Song.add_organ(edit self, start: Int) {
  for index, chord in copy @chords {
    @press_keys(chord, start + index * eighths_in_chord, eighths_in_chord)
  }
}

fn Song.press_keys(edit self, chord: Chord, start: Int, length: Int) {
  for step in 0..octave {
    if chord.has(step) { @hit(:organ, start, length, step: step) }
  }
}

fn Song.add_ending(edit self, start: Int) {
  chord = @chords[@chords.size - 1]
  for drum in [Instrument.kick, :crash] { @hit(drum, start, eighths_in_bar) }
  @hit(:bass, start, eighths_in_bar, step: chord.root - 2 * octave)
  @strum(chord, start, eighths_in_bar)
  @press_keys(chord, start, eighths_in_bar)
}
