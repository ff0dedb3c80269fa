import icons { Icon }
import widgets/toasts { ToastList }
import ./audio/speaker { BrowserSpeaker, Speaker }
import ./best_line { BestLine }
import ./finale { Finale }
import ./focus
import ./game
import ./gig_book { GigBookButton }
import ./player
import ./scene/band { Band }
import ./scene/house { House }
import ./spelling_box { SpellingBox }
import ./staff { Staff }
import ./tune_picker { TunePicker }
import ./tunes
import ./word_form { WordForm }
import ./words { note_of }

with Speaker = BrowserSpeaker {}

view Page() {
  <div class="page dark">
    <header class="masthead">
      <h1>"Seven Letters Get Upstairs"</h1>
      <GigBookButton/>
      <TunePicker/>
    </header>
    <main>
      <p class="premise">
        "Only the letters A to G get through the basement door, as notes. "
        <Example spelling="cabbage"/>" comes through whole, and "
        <Example spelling="dragon"/>" leaks out as D, A, G. What is the band singing?"
      </p>
      <House is_open={game.lyric is not none} flights={player.flights}>
        <Band
          is_playing={game.lyric is not none and player.playing == :tune}
          beat_seconds={2.0 * game.style.eighth_seconds()}
          sung={sung_word()}
        />
      </House>
      <section class="paper light" aria-label="Lyric sheet">
        <header class="sheet-head">
          <Transport/>
          <h2>{tunes.title}</h2>
          <i class="style">{game.style.label}</i>
          <Tally/>
        </header>
        <Staff
          tones={game.tones}
          sheet={game.sheet}
          draft={game.draft}
          sounding={player.sounding_note}
          on.pick={
            game.pick_note(value)
            focus.to_field()
          }
        />
        if game.lyric is some(lyric) {
          <Finale key={game.id} lyric={lyric}/>
        } else {
          <WordForm key={game.id}/>
        }
        <BestLine/>
      </section>
      <SpellingBox/>
    </main>
    <ToastList/>
  </div>
}

fn sung_word() -> Text? { game.sheet.word_at(try player.sung_note)?.shouted() }

view Example(spelling: Str) {
  <b class="example">
    for index, letter in spelling.bytes key index {
      if note_of(letter) is some(note) {
        <span class="note-{note.name}">{note.label}</span>
      } else {
        "{Char(letter)}"
      }
    }
  </b>
}

view Transport() {
  <div class="transport">
    <button
      type="button"
      class="play"
      on.click={
        if player.playing == :tune { player.stop() } else { game.play_tune() }
        focus.to_field()
      }
    >
      if player.playing == :tune {
        <Icon name={icons.square}/>"Stop"
      } else {
        <Icon name={icons.play}/>
        if game.lyric is none { "Play the tune" } else { "Play the song" }
      }
    </button>
    <button
      type="button"
      class="icon"
      aria-label="Mute"
      aria-pressed={player.is_muted}
      on.click={
        player.toggle_sound()
        focus.to_field_if_clicked(event)
      }
    >
      <Icon name={if player.is_muted { icons.volume_x } else { icons.volume_2 }}/>
    </button>
  </div>
}

view Tally() {
  <dl class="tally">
    <div><dt>"Notes left"</dt><dd>{game.sheet.open_count()}</dd></div>
    <div><dt>"Words"</dt><dd>{game.sheet.words().size}</dd></div>
    <div><dt>"Par"</dt><dd>{game.puzzle.par()}</dd></div>
  </dl>
}
