import ./tune_names { tune_of_day }

fn entry(was_finished_on_its_day: Bool) -> Progress {
  var progress = Progress()
  progress.was_finished_on_its_day = was_finished_on_its_day
  progress
}

// A mark for each day from 26 February 2028, which is a leap year. An "x" was finished on its day,
// and an "o" on another.
test "a streak ends today or yesterday, and the longest may be anywhere" {
  (marks, today, current, longest) = each(
    ("", 0, 0, 0),
    ("x", 0, 1, 1),
    ("xxxxxx", 5, 6, 6),
    ("xxxxxx", 6, 6, 6),
    ("xxxxxx", 7, 0, 6),
    ("xxxoxx", 5, 2, 3),
    ("x-xxxo", 5, 3, 3),
    ("xx-xxx", 0, 1, 3),
  )
  first = Date.of(2028, 2, 26) else panic("that's a date")
  var saves = Map<TuneId, Progress>()
  for index, mark in reverse marks.bytes {
    id = tune_of_day(first.plus_days(index) else first)
    if mark != '-' { saves[id] = entry(was_finished_on_its_day: mark == 'x') }
  }

  expect Streaks.of(saves, first.plus_days(today) else first) == Streaks { current, longest }
}

test "a tune that's no day's never counts, whatever its entry says" {
  id = each(TuneId { length: :jingle, seed: 20270108 }, TuneId { length: :single, seed: 20270100 })
  saves = Map.of([id], it => (it, entry(was_finished_on_its_day: true)))
  today = Date.of(2027, 1, 8) else panic("that's a date")
  expect Streaks.of(saves, today) == Streaks { current: 0, longest: 0 }
}
