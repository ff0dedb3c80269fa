// Shows that the search misses no layout. Whichever one it's compared with, it tries that one's
// first slot, and by induction does at least as well with the rest.
part of layout

spec fn Search.are_indexes(self, waiting: [Int]) -> Bool {
  every index in waiting { 0 <= index < @sounds.size }
}

spec fn Search.needed(self, waiting: [Int], sound: Sound) -> Int {
  waiting.count(index => @sounds.get(index) == sound)
}

spec fn Search.has_room(self, slots: [Sound?], at: Int, waiting: [Int]) -> Bool {
  is_layout(slots, @tune)
    and 0 <= at <= slots.size
    and every sound: Sound { @needed(waiting, sound) <= slots[at..].count_of(sound) }
}

// It has room, and only lone notes to spare.
spec fn Search.is_rival(self, slots: [Sound?], at: Int, waiting: [Int]) -> Bool {
  @has_room(slots, at, waiting) and every sound: Sound {
    sound.size == 1 or slots[at..].count_of(sound) <= @needed(waiting, sound)
  }
}

spec fn Search.is_real(self, at: Int, waiting: [Int], answer: Tail?) -> Bool {
  if answer is some(tail) {
    @has_room(tail.slots, at, waiting)
      and tail.worth == worth_of(tail.slots, @wishes, at)
      and every earlier in 0..at { tail.slots[earlier] is none }
  } else {
    true
  }
}

spec fn Search.matches(self, at: Int, answer: Tail?, other: [Sound?]) -> Bool {
  answer is some(tail) and worth_of(other, @wishes, at) <= tail.worth
}

spec fn Search.is_best(self, at: Int, waiting: [Int], answer: Tail?) -> Bool {
  @is_real(at, waiting, answer) and every other: List<Sound?> {
    if @is_rival(other, at, waiting) { @matches(at, answer, other) }
  }
}

spec fn Search.is_right(self, known: Known) -> Bool {
  every key, answer in known { @is_best(key.0, key.1, answer) }
}

// Where the slot ends that the search has to try, to keep up with `other`.
spec fn Search.first_end(self, other: [Sound?], at: Int, waiting: [Int]) -> Int {
  if other.get(at) is some(some(sound)) and @needed(waiting, sound) > 0 {
    at + sound.size
  } else {
    at + 1
  }
}

spec fn Search.is_rest(self, waiting: [Int], seated: [Note], rest: [Int]) -> Bool {
  every sound: Sound {
    @needed(rest, sound) == max(@needed(waiting, sound) - Int(sound == seated), 0)
  }
}

proof fn needs_all(search: Search, everyone: [Int]) {
  require everyone.size == search.sounds.size, every place, index in everyone { index == place }
  claim every sound: Sound {
    search.needed(everyone, sound) == search.sounds.count_of(sound)
  }
}

proof fn is_too_late(search: Search, at: Int, waiting: [Int], late: Int) {
  require search.are_indexes(waiting), waiting.has(late), search.last_starts[late] < at
  claim every other: List<Sound?> { not search.has_room(other, at, waiting) }

  sound = search.sounds[late]
  prove every other: List<Sound?> {
    if is_layout(other, search.tune) and 0 <= at <= other.size { other[at..].count_of(sound) == 0 }
  } by {
    prove every note in at..other.size { other[note] != sound }
  }
}

proof fn passes_slot(slots: [Sound?], wishes: Wishes, at: Int, end: Int) {
  require 0 <= at < end <= slots.size, every later in at + 1..end { slots[later] is none }
  decreases end - at
  claim worth_of(slots, wishes, at) == worth_at(slots, wishes, at) + worth_of(slots, wishes, end)
  claim every sound: Sound {
    slots[at..].count_of(sound) == Int(slots[at] == sound) + slots[end..].count_of(sound)
  }

  if at + 1 < end { passes_slot(slots, wishes, at + 1, end) }
}

proof fn goes_on(search: Search, other: [Sound?], at: Int, end: Int, waiting: [Int], rest: [Int]) {
  require 0 <= at < end <= search.tune.size, search.is_rest(waiting, search.tune[at..end], rest)
  require search.is_rival(other, at, waiting), search.first_end(other, at, waiting) == end
  claim search.is_rival(other, end, rest)
  claim worth_of(other, search.wishes, at)
    <= search.wishes.worth(at, search.tune[at..end]) + worth_of(other, search.wishes, end)

  passes_slot(other, search.wishes, at, end)
}

proof fn adds_slot(
  search: Search,
  slots: [Sound?],
  at: Int,
  end: Int,
  waiting: [Int],
  rest: [Int],
) {
  require 0 <= at < end <= search.tune.size, search.is_rest(waiting, search.tune[at..end], rest)
  require search.has_room(slots, end, rest), every earlier in 0..end { slots[earlier] is none }

  spec added = slots.with_item_at(at, some(search.tune[at..end]))
  claim search.has_room(added, at, waiting)
  claim worth_of(added, search.wishes, at)
    == search.wishes.worth(at, search.tune[at..end]) + worth_of(slots, search.wishes, end)

  passes_slot(added, search.wishes, at, end)
}
