// What's heard upstairs while the door is shut, which is notes with soft thumps between them.
import ../melody { Tone, lowest_step }
import ../preview { Preview }
import ../sheet { Sheet }
import ../words { Word, gets_upstairs, note_of }
import ./score { Cue, Hit, Score }

const thump_seconds = 0.12
const quick_note_seconds = 0.2

// A note rings on a little into the next.
const ring_seconds = 0.12

// There's room before the first note for the thumps that a word may begin with.
const lead_in_seconds = 0.3

// The pitches in a score, in order, without its thumps.
spec fn steps_in(score: Score) -> [Int] {
  score.hits.filter(hit => hit.instrument != :thump).map(hit => hit.step)
}

fn add_note(edit score: Score, at: F64, seconds: F64, tones: [Tone], index: Int) {
  score.hits.push(Hit {
    instrument: :leak,
    at,
    seconds: seconds + ring_seconds,
    step: tones[index].step,
  })

  score.cues.push(Cue { at, note: index, letter: tones[index].note.letter })
}

fn add_thump(edit score: Score, at: F64, letter: u8) {
  score.hits.push(Hit { instrument: :thump, at, seconds: thump_seconds })
  score.cues.push(Cue { at, note: score.cues.last()?.note, letter })
}

// The whole tune in its rhythm, with the thumps of any words that are on the sheet.
pub fn whole_tune(tones: [Tone], sheet: Sheet, eighth: F64) -> Score {
  claim if tones.size == sheet.tune.size { steps_in(result) == tones.map(tone => tone.step) }

  var score = Score {}, at = 0.0, seconds = lead_in_seconds
  for index, thumps in thumps_between_notes(sheet) {
    invariant index <= tones.size and steps_in(score) == tones[..index].map(tone => tone.step)

    for position, letter in thumps.bytes {
      invariant steps_in(score) == tones[..index].map(tone => tone.step)

      add_thump(edit score, at + seconds * F64(position + 1) / F64(thumps.size + 1), letter)
    }

    tone = tones.get(index) else break
    at += seconds
    seconds = F64(tone.length) * eighth
    add_note(edit score, at, seconds, tones, index)
  }

  score
}

// The letters that thump before each note, and then those that come after the last.
fn thumps_between_notes(sheet: Sheet) -> List<Text> {
  claim result.size == sheet.tune.size + 1

  var thumps: List<Text> = List.filled(sheet.tune.size + 1, "")
  for start, slot in sheet.starts {
    word = slot else continue
    for position, piece in word.pieces() {
      thumps[start + position].add(piece.before)
      thumps[start + position + 1].add(piece.after)
    }
  }

  thumps
}

// A word that has just gone on the sheet, spelled out briskly.
pub fn one_word(tones: [Tone], word: Word, start: Int) -> Score {
  require 0 <= start <= tones.size - word.notes.size
  claim steps_in(result) == tones[start..start + word.notes.size].map(tone => tone.step)
  claim result.hits.map(hit => hit.instrument != :thump)
    == word.spelling.bytes.map(letter => gets_upstairs(letter))

  var score = Score {}, at = 0.0, index = start
  for position, letter in word.spelling.bytes {
    invariant index == start + word.spelling.bytes[..position].count(it => gets_upstairs(it))
    invariant index <= tones.size and steps_in(score) == tones[start..index].map(tone => tone.step)

    if note_of(letter) is none {
      add_thump(edit score, at, letter)
      at += thump_seconds
    } else {
      add_note(edit score, at, quick_note_seconds, tones, index)
      at += quick_note_seconds
      index += 1
    }
  }

  score
}

pub fn one_note(tones: [Tone], index: Int) -> Score {
  var score = Score {}
  add_note(edit score, 0.0, quick_note_seconds, tones, index)
  score
}

// The letter that has just been typed. If it's the right note, it's in the tune's own octave.
pub fn one_letter(tones: [Tone], draft: Preview?, letter: u8) -> Score {
  var score = Score {}
  note = note_of(letter) else {
    add_thump(edit score, 0.0, letter)
    return score
  }

  is_right = draft is some(typing) and typing.is_in_tune() and typing.word.notes.last() == note
  step = if is_right and draft is some(typing) {
    tones[typing.end() - 1].step
  } else {
    lowest_step(note)
  }

  score.hits.push(Hit {
    instrument: :leak,
    at: 0.0,
    seconds: quick_note_seconds + ring_seconds,
    step,
  })

  score.cues.push(Cue { at: 0.0, letter })
  score
}
