// The buttons that open today's tune, or a new one.
import ./focus
import ./puzzle { Length }
import ./tunes

pub view TunePicker() {
  <nav class="picker" aria-label="Tunes">
    <button
      type="button"
      aria-pressed={tunes.is_todays}
      on.click={
        tunes.open_today()
        focus.to_field_if_clicked(event)
      }
    >
      "Today"
    </button>
    for length in Length.all {
      <button
        type="button"
        aria-label="New {length.name}, {length.note_count} notes"
        on.click={tunes.open_new(length)}
      >
        "New {length.name}"
        <small>"{length.note_count} notes"</small>
      </button>
    }
  </nav>
}
