// Shows that any covering is accepted. Nothing calls these functions: each plays a whole lyric
// through `enter`, and is here only so that its claim is proved.
part of entry

// From an empty sheet, the words of any covering finish the lyric, in whatever order they're typed
// and wherever the cursor starts.
pub fn accepts_any_covering(
  listed: [Word],
  take sheet: Sheet,
  covering: [Word],
  typed: [Word],
) -> Bool {
  proved require is_covering(covering, listed, sheet.tune) and is_permutation(typed, covering)
  proved require every slot in sheet.starts { slot is none }
  claim result

  // `meant` has the words so far where the covering has them, and `to_come` has the rest.
  whole = written_out(covering, sheet.tune)
  var meant = Sheet(sheet.tune), to_come = copy whole.starts
  prove every it: Word { to_come.count_of(it) == typed.count_of(it) } by {
    permutation_count_of(typed, covering, it)
  }

  for turn, word in typed {
    invariant meant.tune == whole.tune
      and is_rearranged(meant, sheet)
      and to_come.size == whole.starts.size
    invariant not sheet.is_chosen or every slot in sheet.starts { slot is none }
    invariant every it: Word { to_come.count_of(it) == typed[turn..].count_of(it) }
    invariant every at, slot in whole.starts {
      (meant.starts[at] == slot and to_come[at] is none)
        or (meant.starts[at] is none and to_come[at] == slot)
    }

    prove to_come.count_of(word) > 0
    start = to_come.find(copy word) else never
    prove meant.has_room(word, start)
    prove listed.has(word)
    verdict = enter(listed, edit sheet, word.spelling)
    prove verdict is :fits(entered, _) and entered == word
    _ = meant.place(word, start)
    to_come[start] = none
  }

  prove every slot in to_come { slot is none } by {
    if slot is some(word) { prove to_come.count_of(word) > 0 }
  }

  prove meant.starts == whole.starts
  proof same_total(whole.starts, sheet.starts, word => word.notes.size)
  proof fills_from(whole, 0)
  proof fills_from(sheet, 0)
  sheet.lyric() is not none
}

fn written_out(covering: [Word], tune: [Note]) -> Sheet {
  proved require heard(covering) == tune and tune.size > 0
  claim result.tune == tune and result.is_finished()
  claim every word: Word { result.starts.count_of(word) == covering.count_of(word) }

  var sheet = Sheet(tune), start = 0
  for index, word in covering {
    invariant sheet.tune == tune
      and start == heard(covering[..index]).size
      and sheet.is_filled_to(start)

    prove tune == heard(covering[..index]) + word.notes + heard(covering[index + 1..])
    prove sheet.has_room(word, start)
    _ = sheet.place(word, start)
    start += word.notes.size
  }

  sheet
}

// A player who clicks each word's first note before typing it may go in any order, and type a word
// again. Whatever was on the sheet, it ends up with just that lyric.
pub fn accepts_any_order(
  listed: [Word],
  take sheet: Sheet,
  covering: [Word],
  order: [Int],
) -> Bool {
  proved require is_covering(covering, listed, sheet.tune)
  proved require every index in order { 0 <= index < covering.size }
  proved require every index in 0..covering.size { order.has(index) }
  claim result

  for turn, index in order {
    invariant sheet.tune == heard(covering)
    invariant every done in order[..turn] {
      sheet.starts.get(first_note(covering, done)) == some(some(covering[done]))
    }

    word = covering[index]
    start = covering[..index].sum(earlier => earlier.notes.size)
    prove start == first_note(covering, index)
    prove sheet.tune == heard(covering[..index]) + word.notes + heard(covering[index + 1..])
    prove every other in 0..covering.size {
      if other < index {
        first_note(covering, other) + covering[other].notes.size <= start
      }
    }

    prove every other in 0..covering.size {
      if other > index { start + word.notes.size <= first_note(covering, other) }
    }

    sheet.move_to(start)
    _ = enter(listed, edit sheet, word.spelling)
  }

  proof finishes_with(sheet, covering)
  sheet.lyric() is some(lyric) and lyric == covering
}
