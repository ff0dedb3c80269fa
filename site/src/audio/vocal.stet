// Sets a lyric to its notes. Each word's vowels are spread over that word's own notes, and the
// consonants come just ahead of the beat, as a real singer's do.
import ../words { Word }
import ./phonemes { Phoneme, pronounce }

const consonant_seconds = 0.075

// However many consonants follow a vowel, they take no more than this share of its time.
const most_for_consonants = 0.55

const fade_seconds = 0.05

pub data Pitch { at: F64, seconds: F64, step: Int }
pub data TimedPhoneme { at: F64, seconds: F64, phoneme: Phoneme }
pub data Vocal { pitches: List<Pitch>, timeline: List<TimedPhoneme>, loudness: F64 }

pub fn Vocal.start(self) -> F64 { @timeline[0].at }

pub fn Vocal.end(self) -> F64 { end_of(@pitches) + fade_seconds }

fn end_of(pitches: [Pitch]) -> F64 {
  pitches[pitches.size - 1].at + pitches[pitches.size - 1].seconds
}

// A vowel, and all the consonants between it and the next.
data Syllable { at: F64, vowel: Phoneme, consonants: List<Phoneme> = [] }

// There's a pitch for each of the lyric's notes.
pub fn Vocal.new(lyric: [Word], pitches: [Pitch], loudness: F64) -> Vocal {
  (opening, syllables) = syllables_of(lyric, pitches)
  var timeline = List<TimedPhoneme>()
  add_consonants(
    edit timeline,
    opening,
    pitches[0].at - consonant_seconds * F64(opening.size),
    pitches[0].at,
  )
  for index, syllable in syllables {
    end = syllables.get(index + 1)?.at else end_of(pitches)
    room = end - syllable.at
    seconds =
      room - min(consonant_seconds * F64(syllable.consonants.size), most_for_consonants * room)
    timeline.push(TimedPhoneme { at: syllable.at, seconds, phoneme: syllable.vowel })
    add_consonants(edit timeline, syllable.consonants, syllable.at + seconds, end)
  }

  Vocal { pitches, timeline, loudness }
}

// Also gives the consonants that come before the first vowel.
fn syllables_of(lyric: [Word], pitches: [Pitch]) -> (List<Phoneme>, List<Syllable>) {
  var opening = List<Phoneme>(), syllables = List<Syllable>(), start = 0
  for word in lyric {
    phonemes = pronounce(word.spelling)
    vowel_count = phonemes.count(it => it.manner == :vowel)
    first = syllables.size
    for phoneme in phonemes {
      if phoneme.manner == :vowel {
        at = vowel_start(
          pitches[start..start + word.notes.size],
          syllables.size - first,
          vowel_count,
        )
        syllables.push(Syllable { at, vowel: phoneme })
      } else if syllables.is_empty() {
        opening.push(phoneme)
      } else {
        syllables[syllables.size - 1].consonants.push(phoneme)
      }
    }

    start += word.notes.size
  }

  (opening, syllables)
}

// A vowel starts with a note, unless there are too few notes and some have to be shared.
fn vowel_start(pitches: [Pitch], vowel: Int, vowel_count: Int) -> F64 {
  pitch = pitches[vowel * pitches.size / vowel_count]
  if vowel_count <= pitches.size { return pitch.at }
  pitch.at + pitch.seconds * F64(vowel * pitches.size % vowel_count) / F64(vowel_count)
}

fn add_consonants(edit timeline: List<TimedPhoneme>, consonants: [Phoneme], from: F64, to: F64) {
  for index, phoneme in consonants {
    seconds = (to - from) / F64(consonants.size)
    timeline.push(TimedPhoneme { at: from + seconds * F64(index), seconds, phoneme })
  }
}
