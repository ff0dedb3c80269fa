// Chooses the tune, which the page's address names.
import locale
import router
import ./puzzle { Length, TuneId }
import ./tune_names

// A new tune's number is short enough to read out to a friend.
const random_seed_count = 99_999

fn of_today() -> TuneId {
  tune_names.tune_of_day(locale.local_date(Clock.now()) else panic("the clock has a date"))
}

fn in_address() -> TuneId {
  tune_names.parse(router.query("tune") else "", router.query("length")) else of_today()
}

pub var current = in_address()
var today = of_today()
pub live title = if @current == @today { "Today’s tune" } else { tune_names.title(@current) }

task follow_address {
  restart on router.url

  @current = in_address()
}

// One long sleep until midnight would miss a change of time zone, or a laptop's own sleep. So this
// wakes as each minute begins.
task follow_calendar {
  loop {
    await sleep(1m - Duration.from_ms(Clock.now().ms().floor_mod(1m.ms())))
    @today = of_today()
  }
}

// An address that names no tune means another one tomorrow, so none is left in the history.
fn open(id: TuneId) {
  if id == @current { return }
  router.replace(tune_names.address(@current))
  router.push(tune_names.address(id))
}

fn open_today() {
  @today = of_today()
  open(@today)
}

pub fn open_new(length: Length) {
  open(TuneId { length, seed: 1 + Random.below(random_seed_count) })
}

pub view TunePicker() {
  <nav class="picker" aria-label="Tunes">
    <button type="button" aria-pressed={@current == @today} on.click={open_today()}>"Today"</button>
    for length in Length.all {
      <button
        type="button"
        aria-label="New {length.name}, {length.note_count} notes"
        on.click={open_new(length)}
      >
        "New {length.name}"
        <small>"{length.note_count} notes"</small>
      </button>
    }
  </nav>
}
