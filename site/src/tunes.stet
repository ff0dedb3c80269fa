// Chooses the tune, which the page's address names.
import locale
import router
import time { Date }
import ./puzzle { Length, TuneId }
import ./tune_names { tune_of_day }

// A new tune's number is short enough to read out to a friend.
const random_seed_count = 99_999

fn local_date() -> Date {
  locale.local_date(Clock.now()) else panic("the clock has a date")
}

fn in_address() -> TuneId {
  tune_names.parse(router.query("tune") else "", router.query("length"))
    else tune_of_day(local_date())
}

pub var current = in_address()
pub var today = local_date()
pub live is_todays = @current == tune_of_day(@today)
pub live title = if @is_todays { "Today’s tune" } else { tune_names.title(@current) }

task follow_address {
  restart on router.url

  @current = in_address()
}

pub fn check_calendar() { @today = local_date() }

// One long sleep until midnight would miss a change of time zone, or a laptop's own sleep. So this
// wakes as each minute begins.
task follow_calendar {
  loop {
    await sleep(1m - Duration.from_ms(Clock.now().ms().floor_mod(1m.ms())))
    check_calendar()
  }
}

// An address that names no tune means another one tomorrow, so none is left in the history.
pub fn open(id: TuneId) {
  if id == @current { return }
  router.replace(tune_names.address(@current))
  router.push(tune_names.address(id))
}

pub fn open_today() {
  check_calendar()
  open(tune_of_day(@today))
}

pub fn open_new(length: Length) {
  open(TuneId { length, seed: 1 + Random.below(random_seed_count) })
}
