// Ties sheets to layouts. Any way to make room is a layout that's worth the words that it leaves in
// place, and the best layout is seated with as many in place as it's worth.
part of landing

spec fn sounds_of(starts: [Word?]) -> [Sound?] { starts.map(slot => slot?.notes) }

spec fn kept_count(sheet: Sheet, other: Sheet, from: Int) -> Int {
  range_list(from, sheet.tune.size).count(at => is_kept(sheet, other, at))
}

spec fn is_kept(sheet: Sheet, other: Sheet, at: Int) -> Bool {
  sheet.starts.get(at) is some(some(word)) and other.starts.get(at) == some(some(word))
}

spec fn bonus(sheet: Sheet, start: Int, from: Int) -> Int {
  if from <= start == sheet.cursor { sheet.tune.size + 1 } else { 0 }
}

spec fn is_wished(wishes: Wishes, sheet: Sheet, word: Word) -> Bool {
  wishes.homes == sounds_of(sheet.starts)
    and wishes.new == word.notes
    and wishes.cursor == sheet.cursor
}

proof fn kept_or_left(sheet: Sheet, other: Sheet) {
  claim kept_count(sheet, other, 0) + left_behind(sheet, other).size
    == range_list(0, sheet.tune.size).count(at => sheet.starts[at] is not none)
  claim 0 <= kept_count(sheet, other, 0) <= sheet.tune.size
}

// Lists that have the same words have the same total of anything about them.
pub proof fn same_total(a: [Word?], b: [Word?], measure: fn(Word) -> Int) {
  require every word: Word { a.count_of(word) == b.count_of(word) }
  decreases a.size
  claim a.sum(slot => if slot is some(word) { measure(word) } else { 0 })
    == b.sum(slot => if slot is some(word) { measure(word) } else { 0 })

  if a.first() is some(some(word)) {
    if b.find(word) is some(at) { same_total(a[1..], b.with_item_at(at, none), measure) }
  } else if not a.is_empty() {
    same_total(a[1..], b, measure)
  }
}

proof fn counts_sound(starts: [Word?], sound: Sound) {
  claim sounds_of(starts).count_of(sound)
    == starts.sum(slot => if slot is some(word) { Int(word.notes == sound) } else { 0 })
}

spec fn layout_of(other: Sheet, word: Word, start: Int) -> [Sound?] {
  require 0 <= start < other.starts.size

  sounds_of(other.starts).with_item_at(start, some(word.notes))
}

proof fn is_a_rival(sheet: Sheet, word: Word, wishes: Wishes, other: Sheet, start: Int) {
  require is_wished(wishes, sheet, word), is_rearranged(other, sheet), other.has_room(word, start)

  spec slots = layout_of(other, word, start)
  claim is_layout(slots, sheet.tune)
  claim every sound: Sound { wishes.count_of(sound) == slots.count_of(sound) }
  claim kept_count(sheet, other, 0) + bonus(sheet, start, 0) <= worth_of(slots, wishes, 0)

  prove every sound: Sound { wishes.count_of(sound) == slots.count_of(sound) } by {
    same_total(other.starts, sheet.starts, it => Int(it.notes == sound))
    counts_sound(other.starts, sound)
    counts_sound(sheet.starts, sound)
  }

  is_worth_at_least(sheet, word, wishes, other, start, 0)
}

proof fn is_worth_at_least(
  sheet: Sheet,
  word: Word,
  wishes: Wishes,
  other: Sheet,
  start: Int,
  from: Int,
) {
  require is_wished(wishes, sheet, word), other.tune == sheet.tune, 0 <= from <= sheet.tune.size
  require 0 <= start < sheet.tune.size, other.starts[start] is none
  decreases sheet.tune.size - from
  claim kept_count(sheet, other, from) + bonus(sheet, start, from)
    <= worth_of(layout_of(other, word, start), wishes, from)

  if from < sheet.tune.size {
    prove range_list(from, sheet.tune.size) == [from] + range_list(from + 1, sheet.tune.size)
    is_worth_at_least(sheet, word, wishes, other, start, from + 1)
  }
}

proof fn is_worth_at_most(
  sheet: Sheet,
  wishes: Wishes,
  slots: [Sound?],
  landing: Landing,
  from: Int,
) {
  require slots.size == sheet.tune.size, 0 <= from <= sheet.tune.size
  require every at in 0..slots.size {
    worth_at(slots, wishes, at)
      <= Int(is_kept(sheet, landing.sheet, at))
        + if at == landing.start { bonus(sheet, at, at) } else { 0 }
  }

  decreases sheet.tune.size - from
  claim worth_of(slots, wishes, from)
    <= kept_count(sheet, landing.sheet, from) + bonus(sheet, landing.start, from)

  if from < sheet.tune.size { is_worth_at_most(sheet, wishes, slots, landing, from + 1) }
}

spec fn stays(sheet: Sheet, slots: [Sound?], start: Int, at: Int) -> Bool {
  at != start
    and sheet.starts.get(at) is some(some(word))
    and slots.get(at) == some(some(word.notes))
}

// Each slot is vacant, or has a word with its sound, except for the one that's kept at `start`.
spec fn is_seating(starts: [Word?], vacant: [Sound?], slots: [Sound?], start: Int) -> Bool {
  starts.size == vacant.size == slots.size and every at in 0..slots.size {
    if starts[at] is some(word) {
      at != start and slots[at] == word.notes and vacant[at] is none
    } else {
      vacant[at] == if at == start { none } else { slots[at] }
    }
  }
}
