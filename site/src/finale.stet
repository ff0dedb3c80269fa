// What takes the field's place once the door is open.
import browser
import icons { Icon }
import widgets/toasts
import ./audio/arrangement { arrange }
import ./audio/speaker
import ./audio/wav
import ./game
import ./muffling { muffled }
import ./player
import ./tune_names
import ./tunes
import ./words { Word }

pub view Finale(lyric: [Word]) {
  over_par = lyric.size - game.puzzle.par()

  <div id="finale" class="finale" role="group" aria-label="Your song" tabindex="-1" autofocus>
    <Karaoke/>
    <p class="result" role="status">
      <strong>{game.result(lyric)}</strong>
      if over_par == 0 { " The songbook has no shorter way." } else { " The band loves it anyway." }
    </p>
    <div class="buttons">
      <button type="button" class="primary" on.click={tunes.open_new(game.id.length)}>
        "Next tune"<Icon name={icons.arrow_right}/>
      </button>
      <button type="button" on.click={await copy_challenge(lyric)}>
        <Icon name={icons.link}/>"Challenge a friend"
      </button>
      <button type="button" on.click={await save_song(lyric)}>
        <Icon name={icons.download}/>"Save the song"
      </button>
      if game.sheet.word_at(game.sheet.cursor) is some(word) {
        <button type="button" on.click={game.erase()}>
          <Icon name={icons.eraser}/>"Erase {word.shouted()}"
        </button>
      }
      <button type="button" on.click={game.start_over()}>
        <Icon name={icons.rotate_ccw}/>"Start over"
      </button>
    </div>
    if over_par > 0 {
      // This starts shut, so any toggle means that it's been open, even by a search of the page.
      <details on.toggle={game.mark_answer_seen()}>
        <summary>"Show a lyric that makes par"</summary>
        <p>{game.answer.map(word => word.shouted()).join(" ")}</p>
      </details>
    }
  </div>
}

// The friend gets the lyric only as it sounds through the door.
fn copy_challenge(lyric: [Word]) {
  lines: List<Text> = [
    "Seven Letters Get Upstairs: {game.result(lyric)}",
    lyric.map(word => muffled(word)).join(" "),
    "{window.origin}{tune_names.address(game.id)}",
  ]
  if await Clipboard.write(lines.join("\n")) {
    toasts.show("Copied your score, with a link to this tune.", kind: :success)
  } else {
    toasts.show("This browser wouldn’t copy it. The link is {lines[2]}", kind: :error, duration: 0s)
  }
}

fn save_song(lyric: [Word]) {
  name = lyric[..min(lyric.size, 4)].map(word => word.spelling).join("-")
  samples = await speaker.render(arrange(game.style, game.tones, lyric))
  Files.download(File([Uint8Array(wav.encode(samples))], "{name}.wav", type: "audio/wav"))
}

view Karaoke() {
  live sung_start = if player.sounding_note is some(note) {
    game.sheet.start_of(note)
  } else {
    none
  }

  <p class="karaoke">
    for start, slot in game.sheet.starts key start {
      word = slot else continue
      <span class.sung={@sung_start == start}>{word.shouted()}</span>" "
    }
  </p>
}
