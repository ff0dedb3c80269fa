// Counts runs of days whose tune was finished on that very day. A day is its `day_number`.
import time { Date }
import ./progress { Progress }
import ./puzzle { TuneId }
import ./tune_names { day_of }

pub data Streaks { current: Int, longest: Int }

pub fn Streaks.of(saves: Map<TuneId, Progress>, today: Date) -> Streaks {
  spec days = days_that_count(saves)
  spec number = Int(today.day_number())
  spec last = if days.has(number) { number } else { number - 1 }
  claim is_run(days, last, result.current) and not days.has(last - result.current)
  claim any end: Int { is_run(days, end, result.longest) }
  claim every end: Int { not is_run(days, end, result.longest + 1) }

  counted = days_that_count(saves)
  day: Int = today.day_number()
  Streaks {
    current: run_to(counted, if counted.has(day) { day } else { day - 1 }),
    longest: longest_run(counted),
  }
}

// The `length` days that end with `last` all count.
spec fn is_run(days: Set<Int>, last: Int, length: Int) -> Bool {
  length >= 0 and every day in last - length + 1..=last { days.has(day) }
}

fn days_that_count(saves: Map<TuneId, Progress>) -> Set<Int> {
  claim every number: Int {
    result.has(number) == any id, progress in saves {
      progress.was_finished_on_its_day and day_of(id) is some(day) and day.day_number() == number
    }
  }

  var days = Set<Int>()
  for id, progress in saves {
    if progress.was_finished_on_its_day and day_of(id) is some(day) { days.add(day.day_number()) }
  }

  days
}

fn run_to(days: Set<Int>, last: Int) -> Int {
  claim is_run(days, last, result) and not days.has(last - result)

  var length = 0
  while days.has(last - length) { length += 1 }
  length
}

fn longest_run(days: Set<Int>) -> Int {
  claim any end: Int { is_run(days, end, result) }
  claim every end: Int { not is_run(days, end, result + 1) }

  var longest = 0
  for day in days {
    // Each run is counted once, from its end.
    if not days.has(day + 1) { longest = max(longest, run_to(days, day)) }
  }

  prove every end: Int { not is_run(days, end, longest + 1) } by {
    no_run_is_longer(days, longest, end)
  }

  longest
}

// A run that's too long would still be too long where it ends.
proof fn no_run_is_longer(days: Set<Int>, longest: Int, day: Int) {
  require longest >= 0
  require every end in days { days.has(end + 1) or not is_run(days, end, longest + 1) }
  decreases days.count(it => it > day)
  claim not is_run(days, day, longest + 1)

  if days.has(day + 1) { no_run_is_longer(days, longest, day + 1) }
}
