// The band's diary of what the player has played, and the button that opens it.
import icons { Icon }
import widgets/dialog
import ./calendar { Calendar }
import ./focus
import ./game
import ./gigs { other_tunes }
import ./puzzle { TuneId }
import ./streaks { Streaks }
import ./tune_names
import ./tunes

pub view GigBookButton() {
  var is_open = false

  fn close(picked: TuneId?) {
    @is_open = false
    if picked is some(id) { tunes.open(id) }
    focus.after_dialog(has_picked_tune: picked is not none)
  }

  <button
    type="button"
    class="opener"
    on.click={
      tunes.check_calendar()
      @is_open = true
    }
  >
    <Icon name={icons.calendar_days}/>"Gig book"
  </button>
  if @is_open {
    <GigBook on.pick={close(value)} on.close={close(none)}/>
  }
}

view GigBook(on.pick: TuneId, on.close) {
  live streaks = Streaks.of(game.all_saved, tunes.today)
  live is_empty = not game.all_saved.any((id, _) => game.standing_of(id) is not none)

  <dialog.Dialog class="gig-book light" aria-label="Gig book" on.close={on.close()}>
    <header>
      <h2>"Gig book"</h2>
      <button type="button" on.click={on.close()}>"Close"</button>
    </header>
    if @is_empty {
      <p class="nothing">"No gigs yet! The band is tuned up, and today’s a good day to start."</p>
    }
    <dl class="streaks">
      <div><dt>"Streak"</dt><dd>{@streaks.current.with_noun("day", "days")}</dd></div>
      <div><dt>"Longest"</dt><dd>{@streaks.longest.with_noun("day", "days")}</dd></div>
    </dl>
    <Calendar today={tunes.today} on.pick={on.pick(value)}/>
    if not @is_empty { <OtherTunes on.pick={on.pick(value)}/> }
  </dialog.Dialog>
}

view OtherTunes(on.pick: TuneId) {
  live ids = other_tunes(game.all_saved)

  <section aria-label="Other tunes">
    <h3>"Other tunes"</h3>
    if not @ids.any(id => game.standing_of(id) is not none) {
      <p class="nothing">
        "Try a new jingle, single or epic, and the band will pencil it in here."
      </p>
    }
    <ul>
      for id in @ids key tune_names.save_key(id) row_height 52 {
        <OtherTune id={id} on.pick={on.pick(id)}/>
      }
    </ul>
  </section>
}

// The loop would judge every tune at once if this condition were in it.
view OtherTune(id: TuneId, on.pick) {
  if game.standing_of(id) is some(standing) {
    <li>
      <button type="button" class="tune plain" on.click={on.pick()}>
        <b>{tune_names.title(id)}</b>" "<span>{standing.describe()}</span>
      </button>
    </li>
  }
}
