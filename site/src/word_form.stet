// The field where the player types, and the line that says how it's going.
import icons { Icon }
import ./game

// A phone's keyboard would cover the tune, so there the field waits to be tapped.
pub fn focus() {
  if not Window.matches_media("(pointer: coarse)") { Window.focus("word") }
}

// In an empty field, the editing keys work on the sheet.
fn press(event: KeyEvent) {
  if not game.typed.is_empty() { return }
  match event.key {
    "ArrowLeft" => game.move_to(game.sheet.cursor - 1)
    "ArrowRight" => game.move_to(game.sheet.cursor + 1)
    "Backspace" if not event.repeat => game.erase()
    else => {}
  }
}

pub view WordForm() {
  <form on.submit={game.submit()} on.mount={focus()}>
    <input
      id="word"
      aria-label="Your word"
      placeholder="Type a word"
      autocomplete="off"
      autocapitalize="none"
      spellcheck="false"
      enterkeyhint="go"
      value={game.typed}
      on.input={game.set_typed(value)}
      on.keydown={press(event)}
    />
    <button class="primary" disabled={game.typed.is_blank()}>"Sing it"</button>
    <div class="tools">
      <button
        type="button"
        disabled={game.erasable is none}
        on.click={
          game.erase()
          focus()
        }
      >
        <Icon name={icons.eraser}/>"Erase"
      </button>
    </div>
  </form>
  <p class="remark" role="status" class.refused={game.complaint is not none}>
    {game.complaint else game.outlook else "Cover the notes with words. DRAGON would play D A G."}
  </p>
}
