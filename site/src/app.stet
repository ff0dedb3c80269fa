import icons { Icon }
import ./audio/speaker { BrowserSpeaker, Speaker }
import ./game
import ./player
import ./staff { Staff }
import ./tunes { TunePicker }
import ./word_form { WordForm }

with Speaker = BrowserSpeaker {}

view Page() {
  <div class="page dark">
    <header class="masthead">
      <h1>"Seven Letters Get Upstairs"</h1>
      <TunePicker/>
    </header>
    <main>
      <section class="paper light" aria-label="Lyric sheet">
        <header class="sheet-head">
          <Transport/>
          <h2>{tunes.title}</h2>
          <Tally/>
        </header>
        <Staff
          tones={game.tones}
          sheet={game.sheet}
          draft={game.draft}
          sounding={player.sounding_note}
          on.pick={
            game.pick_note(value)
            word_form.focus()
          }
        />
        <WordForm key={game.id}/>
      </section>
    </main>
  </div>
}

view Transport() {
  <div class="transport">
    <button
      type="button"
      class="play"
      on.click={
        if player.playing == :tune { player.stop() } else { game.play_tune() }
        word_form.focus()
      }
    >
      if player.playing == :tune {
        <Icon name={icons.square}/>"Stop"
      } else {
        <Icon name={icons.play}/>"Play the tune"
      }
    </button>
    <button
      type="button"
      class="icon"
      aria-label="Mute"
      aria-pressed={player.is_muted}
      on.click={player.toggle_sound()}
    >
      <Icon name={if player.is_muted { icons.volume_x } else { icons.volume_2 }}/>
    </button>
  </div>
}

view Tally() {
  <dl class="tally">
    <div><dt>"Notes left"</dt><dd>{game.sheet.open_count()}</dd></div>
    <div><dt>"Words"</dt><dd>{game.sheet.words().size}</dd></div>
    <div><dt>"Par"</dt><dd>{game.puzzle.par()}</dd></div>
  </dl>
}
