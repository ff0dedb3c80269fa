// The band's diary of what the player has played, and the button that opens it.
import icons { Icon }
import widgets/dialog
import ./calendar { Calendar }
import ./game
import ./puzzle { TuneId }
import ./streaks { Streaks }
import ./tunes
import ./word_form

pub view GigBookButton() {
  var is_open = false

  action open_tune(id: TuneId) {
    skip if running

    @is_open = false
    tunes.open(id)

    // A dialog hands the focus back to its button as it goes.
    await next_draw()
    if game.lyric is none { word_form.focus() } else { Window.focus("finale") }
  }

  <button
    type="button"
    class="opener"
    on.click={
      tunes.check_calendar()
      @is_open = true
    }
  >
    <Icon name={icons.calendar_days}/>"Gig book"
  </button>
  if @is_open {
    <GigBook on.pick={open_tune(value)} on.close={@is_open = false}/>
  }
}

view GigBook(on.pick: TuneId, on.close) {
  live streaks = Streaks.of(game.all_saved, tunes.today)

  <dialog.Dialog class="gig-book light" aria-label="Gig book" on.close={on.close()}>
    <header>
      <h2>"Gig book"</h2>
      <button type="button" on.click={on.close()}>"Close"</button>
    </header>
    <dl class="streaks">
      <div><dt>"Streak"</dt><dd>{@streaks.current.with_noun("day", "days")}</dd></div>
      <div><dt>"Longest"</dt><dd>{@streaks.longest.with_noun("day", "days")}</dd></div>
    </dl>
    <Calendar today={tunes.today} on.pick={on.pick(value)}/>
  </dialog.Dialog>
}
