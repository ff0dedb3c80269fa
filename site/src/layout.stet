// Finds the best way for some runs of notes to sit under a tune together, without overlapping.
import ./words { Note }

part proofs/layout

// A word's notes. The search goes by these, so it never tries to swap words that sound alike.
pub type Sound = List<Note>

// `homes` has a slot for each note, with the sound that begins there now. `new` is to join them.
pub data Wishes { homes: List<Sound?>, new: Sound, cursor: Int }

// Having the new sound at the cursor is worth more than keeping all the others at home.
pub fn Wishes.worth(self, at: Int, sound: [Note]) -> Int {
  if at == @cursor and sound == @new { return @homes.size + 1 }
  if @homes.get(at) is some(some(home)) and home == sound { 1 } else { 0 }
}

pub spec fn Wishes.count_of(self, sound: Sound) -> Int {
  @homes.count_of(sound) + Int(sound == @new)
}

fn sits_at(sound: [Note], tune: [Note], at: Int) -> Bool {
  0 <= at <= tune.size - sound.size and tune[at..at + sound.size] == sound
}

// A layout has a slot for each note, with the sound that begins there.
pub spec fn is_layout(slots: [Sound?], tune: [Note]) -> Bool {
  slots.size == tune.size and every at, slot in slots {
    if slot is some(sound) {
      sound.size > 0
        and sits_at(sound, tune, at)
        and every later in at + 1..at + sound.size { slots[later] is none }
    }
  }
}

pub spec fn worth_of(slots: [Sound?], wishes: Wishes, from: Int) -> Int {
  range_list(from, slots.size).sum(at => worth_at(slots, wishes, at))
}

pub spec fn worth_at(slots: [Sound?], wishes: Wishes, at: Int) -> Int {
  if slots.get(at) is some(some(sound)) { wishes.worth(at, sound) } else { 0 }
}

// The answer has a slot for each sound, and a one-note slot for every note that's left. Of the
// layouts that are worth the most, it's the one with the longer sound where they first differ.
pub fn best_layout(tune: [Note], wishes: Wishes) -> List<Sound?>? {
  require wishes.new.size > 0
  claim if result is some(best) {
    is_layout(best, tune) and every sound: Sound { wishes.count_of(sound) <= best.count_of(sound) }
  }

  claim every other: List<Sound?> {
    if is_layout(other, tune)
        and every sound: Sound { wishes.count_of(sound) == other.count_of(sound) } {
      result is some(best) and worth_of(other, wishes, 0) <= worth_of(best, wishes, 0)
    }
  }

  search = Search(tune, wishes)
  everyone = List.filled_by(search.sounds.size, index => index)
  proof needs_all(search, everyone)
  var known = Known()
  search.best_from(0, everyone, edit known)?.slots
}

type Search {
  tune: List<Note>,
  wishes: Wishes,
  sounds: List<Sound>,
  last_starts: List<Int>,
  longest: Int,
}
  claim @last_starts.size == @sounds.size and @longest >= 1
  claim every sound: Sound { @sounds.count_of(sound) == @wishes.count_of(sound) }
  claim every index, sound in @sounds {
    sound.size <= @longest and @last_starts[index] < @tune.size and every at in 0..@tune.size {
      if sits_at(sound, @tune, at) { at <= @last_starts[index] }
    }
  }

fn Search.new(tune: [Note], wishes: Wishes) -> Search {
  proved require wishes.new.size > 0

  var sounds: List<Sound> = [wishes.new], longest = wishes.new.size
  for at, home in wishes.homes {
    invariant every sound: Sound {
      sounds.count_of(sound) == wishes.homes[..at].count_of(sound) + Int(sound == wishes.new)
    }

    invariant longest >= 1 and every sound in sounds { sound.size <= longest }

    sound = home else continue
    longest = max(longest, sound.size)
    sounds.push(sound)
  }

  Search {
    tune,
    wishes,
    last_starts: sounds.map(sound => last_start(sound, tune)),
    sounds,
    longest,
  }
}

// Gives -1 for a sound that isn't in the tune.
fn last_start(sound: [Note], tune: [Note]) -> Int {
  claim result < tune.size
  claim every at in 0..tune.size {
    if sits_at(sound, tune, at) { at <= result }
  }

  for at in reverse 0..tune.size {
    if sits_at(sound, tune, at) { return at }
  }

  -1
}

// A layout of the notes from some point on.
data Tail { slots: List<Sound?>, worth: Int }

// The best tail from each note, for each list of the sounds that still need a slot. Those are given
// by their indexes, which are several times as quick to look up.
type Known = Map<(Int, List<Int>), Tail?>

fn Search.best_from(self, at: Int, waiting: List<Int>, edit known: Known) -> Tail? {
  proved require 0 <= at <= @tune.size and @are_indexes(waiting) and @is_right(known)
  claim @is_right(known) and @is_best(at, waiting, result)

  if waiting.first_where(index => @last_starts[index] < at) is some(late) {
    proof is_too_late(self, at, waiting, late)
    return none
  }

  if at == @tune.size {
    return Tail { slots: List.filled(@tune.size, none), worth: 0 }
  }

  if known.get((at, copy waiting)) is some(found) { return found }

  var best: Tail? = none
  for end in reverse at + 1..min(at + @longest, @tune.size) + 1 {
    invariant @is_right(known) and @is_real(at, waiting, best)
    invariant every other: List<Sound?> {
      if @is_rival(other, at, waiting) and @first_end(other, at, waiting) >= end {
        @matches(at, best, other)
      }
    }

    tail = @best_with_slot(at, end, waiting, edit known) else continue
    if best is some(found) and found.worth >= tail.worth { continue }
    best = tail
  }

  known[(at, copy waiting)] = best
  best
}

// A lone note is a slot whether or not a sound is waiting for it. A sound that can have it takes it
// at once, so the one-note sounds add nothing to the search.
fn Search.best_with_slot(self, at: Int, end: Int, waiting: List<Int>, edit known: Known) -> Tail? {
  proved require 0 <= at < end <= @tune.size and @are_indexes(waiting) and @is_right(known)
  claim @is_right(known) and @is_real(at, waiting, result)
  claim every other: List<Sound?> {
    if @is_rival(other, at, waiting) and @first_end(other, at, waiting) == end {
      @matches(at, result, other)
    }
  }

  sound = @tune[at..end]
  taker = waiting.find_where(index => @sounds[index] == sound)
  if taker is none and sound.size > 1 { return none }

  var rest = copy waiting
  if taker is some(position) { rest.remove(position) }
  prove every other: List<Sound?> {
    if @is_rival(other, at, waiting) and @first_end(other, at, waiting) == end {
      @is_rival(other, end, rest)
        and worth_of(other, @wishes, at) <= @wishes.worth(at, sound) + worth_of(other, @wishes, end)
    }
  } by {
    goes_on(self, other, at, end, waiting, rest)
  }

  var tail = try @best_from(end, rest, edit known)
  proof adds_slot(self, tail.slots, at, end, waiting, rest)
  tail.slots[at] = sound
  tail.worth += @wishes.worth(at, sound)
  tail
}
