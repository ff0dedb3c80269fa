// A month of the gig book, with a mark on each day whose tune has been played.
import icons { Icon }
import time { Date }
import ./game
import ./gigs { Mark }
import ./puzzle { TuneId }
import ./tune_names { first_year, month_title, tune_of_day }

const weekdays: [Str; 7] = ["Mon", "Tue", "Wed", "Thu", "Fri", "Sat", "Sun"]

table days_moved_by(key: Str) -> Int? {
  "ArrowLeft"  => -1
  "ArrowRight" => 1
  "ArrowUp"    => -7
  "ArrowDown"  => 7
  else         => none
}

pub view Calendar(today: Date, on.pick: TuneId) {
  var month = today.year_month()
  live is_first = @month.year == first_year and @month.month == 1
  live is_last = @month >= today.year_month()

  fn turn(months: Int) {
    @month = @month.plus_months(months) else return

    // A button loses the focus as it's disabled.
    if @is_last { Window.focus("earlier-month") }
    if @is_first { Window.focus("later-month") }
  }

  <section aria-label="Calendar">
    <header>
      <button
        id="earlier-month"
        type="button"
        class="icon"
        aria-label="Previous month"
        disabled={@is_first}
        on.click={turn(-1)}
      >
        <Icon name={icons.chevron_left}/>
      </button>
      <h3 aria-live="polite">{month_title(@month)}</h3>
      <button
        id="later-month"
        type="button"
        class="icon"
        aria-label="Next month"
        disabled={@is_last}
        on.click={turn(1)}
      >
        <Icon name={icons.chevron_right}/>
      </button>
    </header>
    <div class="days">
      for name in weekdays { <small aria-hidden="true">{name}</small> }
      for _ in 1..@month.first_day().weekday() { <span></span> }
      for day in @month.first_day().through(@month.last_day()) key day.day_number() {
        <Day day={day} today={today} on.pick={on.pick(tune_of_day(day))}/>
      }
    </div>
    <p class="legend" aria-hidden="true">
      for mark in Mark.all { <span><MarkIcon mark={mark}/>{mark.name}</span> }
    </p>
  </section>
}

view Day(day: Date, today: Date, on.pick) {
  live id = tune_of_day(day)
  live mark = if day <= today { game.standing_of(@id)?.mark() } else { none }

  <button
    id="day-{day.day}"
    type="button"
    class="day plain"
    data-mark={@mark?.name}
    aria-label={tune_names.title(@id) + (@mark.map(it => ", {it.name}") else "")}
    aria-current={if day == today { "date" } else { none }}
    disabled={day > today}
    on.click={on.pick()}
    on.keydown={
      next = day.plus_days(days_moved_by(event.key) else return) else return
      event.prevent_default()
      if next.month == day.month and next <= today { Window.focus("day-{next.day}") }
    }
  >
    "{day.day}"
    if @mark is some(mark) { <MarkIcon mark={mark}/> }
  </button>
}

view MarkIcon(mark: Mark) {
  match mark {
    :par => <Icon name={icons.star}/>
    :finished => <Icon name={icons.check}/>
    :begun => <Icon name={icons.pencil}/>
  }
}
