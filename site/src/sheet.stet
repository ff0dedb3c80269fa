// The player's lyric sheet, which is a tune with words under some of its notes.
import ./covering { first_note, fits, heard }
import ./words { Note, Word }

part proofs/sheet

// `starts` has an item for each note, which is the word that begins there. The cursor is the note
// where the next word should go. It's chosen if the player has put it there since the last word.
pub type Sheet {
  pub readonly tune: List<Note>,
  pub readonly starts: List<Word?>,
  pub readonly cursor: Int,
  pub readonly is_chosen: Bool = false,
}
  claim @starts.size == @tune.size and 0 <= @cursor < @tune.size
  // Each word sounds exactly the notes above it.
  claim every start, slot in @starts {
    if slot is some(word) { fits(word, @tune, start) }
  }
  // No word begins in the middle of another.
  claim every start in 0..@starts.size {
    every later in start + 1..end_of(@starts, start) { @starts[later] is none }
  }

// The position just past the word that begins at `start`, or `start` itself if none does.
fn end_of(starts: [Word?], start: Int) -> Int {
  require 0 <= start < starts.size
  claim never panics

  if starts[start] is some(word) { start + word.notes.size } else { start }
}

pub fn Sheet.new(tune: [Note]) -> Sheet {
  require not tune.is_empty()
  claim result.tune == tune and result.cursor == 0 and not result.is_chosen
  claim every slot in result.starts { slot is none }

  Sheet { tune, starts: List.filled(tune.size, none), cursor: 0 }
}

pub fn Sheet.with_starts(self, take starts: List<Word?>) -> Sheet {
  proved require starts.size == @tune.size
  proved require every start, slot in starts {
    if slot is some(word) {
      fits(word, @tune, start)
        and every later in start + 1..start + word.notes.size { starts[later] is none }
    }
  }

  Sheet { ..self, starts }
}

// Where the word that covers this note begins.
pub fn Sheet.start_of(self, note: Int) -> Int? {
  claim if result is some(start) { 0 <= start <= note < end_of(@starts, start) }
  claim if result is none {
    every start in 0..@starts.size { not (start <= note < end_of(@starts, start)) }
  }

  for start in 0..@starts.size {
    if start <= note < end_of(@starts, start) { return start }
  }

  none
}

pub fn Sheet.is_covered(self, note: Int) -> Bool { @start_of(note) is not none }

pub fn Sheet.word_at(self, note: Int) -> Word? { @starts[try @start_of(note)] }

// The notes before `end` have words, the rest have none, and the cursor is ready for the next.
pub spec fn Sheet.is_filled_to(self, end: Int) -> Bool {
  (end >= @tune.size or @cursor == end) and reach_just(@starts, end)
}

spec fn reach_just(starts: [Word?], end: Int) -> Bool {
  (every start, slot in starts { slot is none or end_of(starts, start) <= end })
    and every note in 0..end { has_word(starts, note) }
}

pub spec fn has_word(starts: [Word?], note: Int) -> Bool {
  any start, slot in starts {
    slot is some(word) and start <= note < start + word.notes.size
  }
}

pub spec fn Sheet.is_finished(self) -> Bool {
  every note in 0..@tune.size { has_word(@starts, note) }
}

// The word fits there, and would share a note with no other.
pub spec fn Sheet.has_room(self, word: Word, start: Int) -> Bool {
  fits(word, @tune, start) and every other, slot in @starts {
    if slot is some(kept) {
      other + kept.notes.size <= start or start + word.notes.size <= other
    }
  }
}

pub spec fn Sheet.has_only(self, listed: [Word]) -> Bool {
  every slot in @starts {
    if slot is some(word) { listed.has(word) }
  }
}

// Whether a player could go on from `begun` to finish with this sheet, and erase nothing.
pub spec fn Sheet.completes(self, begun: Sheet, listed: [Word]) -> Bool {
  @tune == begun.tune
    and @is_finished()
    and @has_only(listed)
    and every start, slot in begun.starts { slot is none or @starts[start] == slot }
}

// No word has notes on both sides of this position.
pub spec fn Sheet.breaks_at(self, at: Int) -> Bool {
  0 <= at <= @tune.size and every start in 0..at { end_of(@starts, start) <= at }
}

pub spec fn Sheet.words_between(self, from: Int, to: Int) -> [Word] {
  require 0 <= from <= to <= @tune.size

  @starts[from..to].filter_map(slot => slot)
}

pub fn Sheet.words(self) -> List<Word> { @starts.filter_map(slot => slot) }

pub fn Sheet.open_count(self) -> Int {
  claim result == range_list(0, @tune.size).count(note => not has_word(@starts, note))

  var count = 0
  for note in 0..@tune.size {
    if not @is_covered(note) { count += 1 }
  }

  count
}

// The finished lyric, which is what opens the door. It's none while any note has no word.
pub fn Sheet.lyric(self) -> List<Word>? {
  claim if result is some(lyric) { heard(lyric) == @tune and lyric == @words() }
  claim (result is not none) == @is_finished()

  var lyric = List<Word>(), at = 0
  while at < @tune.size {
    invariant 0 <= at <= @tune.size and heard(lyric) == @tune[..at]
    invariant lyric == @starts[..at].filter_map(slot => slot)
    invariant every note in 0..at { has_word(@starts, note) and end_of(@starts, note) <= at }

    word = try @starts[at]
    lyric.push(word)
    at += word.notes.size
  }

  lyric
}

// The words that this one would push off the sheet.
pub fn Sheet.bumped_by(self, word: Word, start: Int) -> List<Word> {
  claim result
    == range_list(0, @tune.size)
      .filter(other => overlaps(@starts, other, word, start))
      .filter_map(other => @starts[other])
  claim if fits(word, @tune, start) { result.is_empty() == @has_room(word, start) }

  var bumped = List<Word>()
  for other, slot in @starts {
    if slot is some(found) and overlaps(@starts, other, word, start) { bumped.push(found) }
  }

  bumped
}

fn overlaps(starts: [Word?], other: Int, word: Word, start: Int) -> Bool {
  require 0 <= other < starts.size
  claim never panics

  other - word.notes.size < start and start < end_of(starts, other)
}

// Where a word goes if no others move. That's the cursor if it fits there, and otherwise the first
// place where it bumps the fewest.
pub fn Sheet.spot_for(self, word: Word) -> Int? {
  claim if result is some(start) { fits(word, @tune, start) }
  claim if result is none {
    every start: Int { not fits(word, @tune, start) }
  }

  claim if fits(word, @tune, @cursor) { result == @cursor }
  claim if not fits(word, @tune, @cursor) and result is some(start) {
    every other in 0..@tune.size {
      if fits(word, @tune, other) { @bumped_by(word, start).size <= @bumped_by(word, other).size }
    }
  }

  if fits(word, @tune, @cursor) { return @cursor }

  var best: Int? = none
  for start in 0..@tune.size {
    invariant if best is none {
      every earlier in 0..start { not fits(word, @tune, earlier) }
    }

    if not fits(word, @tune, start) { continue }
    if best is some(found) and @bumped_by(word, found).size <= @bumped_by(word, start).size {
      continue
    }

    best = start
  }

  best
}

// Writes a word under the notes from `start` on, in place of any that it overlaps, and moves the
// cursor to the next open note. Returns false if those aren't the word's notes.
pub fn Sheet.place(edit self, word: Word, start: Int) -> Bool {
  claim result == fits(word, @tune, start) and @tune == old @tune
  claim if not result { identical(self, old self) }
  claim if result { @starts[start] == word and not @is_chosen }
  claim every other in 0..@tune.size {
    if result and other != start {
      @starts[other]
        == if overlaps(old @starts, other, word, start) { none } else { old @starts[other] }
    }
  }

  claim if (old self).has_room(word, start) {
    @starts == (old @starts).with_item_at(start, some(word))
  }

  // The player never loses a word that shares no note with the new one.
  claim every other, slot in old @starts {
    if slot is some(kept)
        and (other + kept.notes.size <= start or start + word.notes.size <= other) {
      @starts[other] == kept
    }
  }

  claim if result and (old self).is_filled_to(start) { @is_filled_to(start + word.notes.size) }

  if not fits(word, @tune, start) { return false }
  before = @starts
  @starts = List.filled_by(before.size, other => {
    if other == start {
      some(word)
    } else if overlaps(before, other, word, start) {
      none
    } else {
      before[other]
    }
  })

  @cursor = @first_open(start + word.notes.size) else @first_open(0) else 0
  @is_chosen = false
  true
}

fn Sheet.first_open(self, from: Int) -> Int? {
  claim if result is some(note) { from <= note < @tune.size }
  claim if from < @tune.size and not has_word(@starts, from) { result == from }

  for note in from..@tune.size {
    if not @is_covered(note) { return note }
  }

  none
}

// Takes away the word that covers this note, and leaves the cursor where it began.
pub fn Sheet.remove(edit self, note: Int) {
  claim @tune == old @tune
  claim every start, slot in old @starts {
    if slot is some(word) and start <= note < start + word.notes.size {
      @starts[start] is none and @cursor == start and @is_chosen
    } else {
      @starts[start] == slot
    }
  }

  claim if not has_word(old @starts, note) { identical(self, old self) }

  start = @start_of(note) else return
  @starts[start] = none
  @move_to(start)
}

pub fn Sheet.move_to(edit self, note: Int) {
  require 0 <= note < @tune.size
  claim @cursor == note and @is_chosen and @tune == old @tune and @starts == old @starts

  @cursor = note
  @is_chosen = true
}
