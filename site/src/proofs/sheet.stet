// Ties the words on a sheet to the lyric that they make, and to the notes that they sound.
part of sheet

// A sheet that has each word of a covering in its place is finished, and has no other words.
pub proof fn finishes_with(sheet: Sheet, lyric: [Word]) {
  require heard(lyric) == sheet.tune
  require every index, word in lyric {
    sheet.starts.get(first_note(lyric, index)) == some(some(word))
  }

  claim sheet.is_finished() and sheet.starts.filter_map(slot => slot) == lyric

  begins_with(sheet, lyric, lyric.size)
}

proof fn begins_with(sheet: Sheet, lyric: [Word], count: Int) {
  require 0 <= count <= lyric.size
  require every index, word in lyric {
    sheet.starts.get(first_note(lyric, index)) == some(some(word))
  }

  claim first_note(lyric, count) <= sheet.tune.size
  claim sheet.starts[..first_note(lyric, count)].filter_map(slot => slot) == lyric[..count]
  claim every note in 0..first_note(lyric, count) { has_word(sheet.starts, note) }

  if count > 0 {
    begins_with(sheet, lyric, count - 1)
    start = first_note(lyric, count - 1)
    prove sheet.starts[start..first_note(lyric, count)].filter_map(slot => slot)
      == [lyric[count - 1]]
  }
}

// From a break on, the words have as many notes as the tune just when they leave none open.
pub proof fn fills_from(sheet: Sheet, from: Int) {
  require sheet.breaks_at(from)
  decreases sheet.tune.size - from

  spec total =
    sheet.starts[from..].sum(slot => if slot is some(word) { word.notes.size } else { 0 })
  claim total <= sheet.tune.size - from
  claim (total == sheet.tune.size - from)
    == every note in from..sheet.tune.size { has_word(sheet.starts, note) }

  if from < sheet.tune.size {
    next = max(end_of(sheet.starts, from), from + 1)
    fills_from(sheet, next)
    prove sheet.starts[from + 1..next].sum(slot => if slot is some(word) {
      word.notes.size
    } else {
      0
    }) == 0
  }
}

// Between two breaks, a finished sheet's words sound just that part of the tune.
pub proof fn sounds_between(sheet: Sheet, from: Int, to: Int) {
  require sheet.is_finished(), sheet.breaks_at(from), sheet.breaks_at(to), from <= to
  decreases to - from
  claim heard(sheet.words_between(from, to)) == sheet.tune[from..to]

  if from < to and sheet.starts[from] is some(word) {
    next = from + word.notes.size
    sounds_between(sheet, next, to)
    prove sheet.starts[from + 1..next].filter_map(slot => slot) == []
  }
}
