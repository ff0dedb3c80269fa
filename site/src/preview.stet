// What the page shows and says about a word while it's being typed.
import ./entry { Refusal }
import ./landing { Landing }
import ./sheet { Sheet }
import ./words { Word, gets_upstairs, look_up, spell_out }

// Where a half-typed word would go, how many of its first notes are right there, and which words
// would move for it.
pub data Preview { word: Word, start: Int, right_count: Int, moved: List<Word> }

pub fn Preview.of(sheet: Sheet, spelling: Str) -> Preview? {
  claim (result is not none) == any letter in spelling.bytes { gets_upstairs(letter) }

  // A word is penciled in whole just when Enter has a place for it, and in that very place.
  claim if result is some(preview) {
    preview.word.spelling == spelling
      and if Landing.of(sheet, preview.word) is some(landing) {
        preview.is_in_tune() and preview.start == landing.start and preview.moved == landing.moved
      } else {
        not preview.is_in_tune()
      }
  }

  word = try Word.of(spelling)
  landing = Landing.of(sheet, word)
  start = landing?.start else sheet.cursor
  var right_count = 0
  while right_count < word.notes.size
      and sheet.tune.get(start + right_count) == word.notes[right_count] {
    right_count += 1
  }

  Preview { word, start, right_count, moved: landing?.moved else [] }
}

pub fn Preview.end(self) -> Int { @start + @word.notes.size }

pub fn Preview.is_in_tune(self) -> Bool { @right_count == @word.notes.size }

// Says what Enter would do with these letters.
pub fn forecast(listed: [Word], sheet: Sheet, spelling: Str) -> Text {
  preview = Preview.of(sheet, spelling) else return "Only thumps so far."
  if not preview.is_in_tune() { return clash(sheet, preview) }

  word = preview.word
  if look_up(listed, spelling) is none {
    return "In tune so far, but not yet a word that the band knows."
  }

  first = preview.start + 1
  notes = if word.notes.size == 1 { "note {first}" } else { "notes {first} to {preview.end()}" }
  bumped = sheet.bumped_by(word, preview.start)
  cost = if not preview.moved.is_empty() {
    ", moving {named(preview.moved)}"
  } else if not bumped.is_empty() {
    ", in place of {named(bumped)}"
  } else {
    ""
  }

  "{word.shouted()} covers {notes}{cost}."
}

fn named(words: [Word]) -> Text { words.map(word => word.shouted()).join(" and ") }

pub fn explain(refusal: Refusal, sheet: Sheet, spelling: Str) -> Text {
  shouted = spelling.upper_ascii()
  match refusal {
    :not_letters => "The band can only sing the letters A to Z."
    :all_thumps => "{shouted} is all thumps. A word needs a letter from A to G."
    :not_listed => "{shouted} isn’t in the band’s songbook."
    :not_in_tune => {
      preview = Preview.of(sheet, spelling) else panic("a listed word has notes")
      "That fits nowhere. {clash(sheet, preview)}"
    }
  }
}

fn clash(sheet: Sheet, preview: Preview) -> Text {
  wanted = spell_out(sheet.tune[preview.start..min(preview.end(), sheet.tune.size)])
  ending = if preview.end() > sheet.tune.size { " and then ends" } else { "" }
  "{preview.word.shouted()} plays {spell_out(preview.word.notes)}, but here the tune goes {wanted}{ending}."
}
