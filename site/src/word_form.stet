// The field where the player types, and the line that says how it's going.
import browser
import icons { Icon }
import ./focus
import ./game
import ./songbook_dialog { SongbookDialog }
import ./words { Note }

// In an empty field, the editing keys work on the sheet.
fn press(event: KeyEvent) {
  if not game.typed.is_empty() { return }
  match event.key {
    "ArrowLeft" => game.move_to(game.sheet.cursor - 1)
    "ArrowRight" => game.move_to(game.sheet.cursor + 1)
    "Backspace" if not event.repeat => game.erase()
    else => {}
  }
}

pub view WordForm() {
  var is_songbook_open = false

  <form
    on.submit={
      game.submit()
      focus.to_field()
    }
    on.mount={focus.to_field()}
  >
    <input
      id="word"
      aria-label="Your word"
      placeholder="Type a word"
      autocomplete="off"
      autocapitalize="none"
      spellcheck="false"
      enterkeyhint="go"
      value={game.typed}
      on.input={
        input = browser.event_of(event.handle)?.as<InputEvent>()
        game.set_typed(value, inserted: input?.data else "")
      }
      on.keydown={press(event)}
    />
    <button class="primary" disabled={game.typed.is_blank()}>"Sing it"</button>
    <div class="tools">
      <button
        type="button"
        disabled={not game.has_more_to_hear}
        on.click={
          game.listen_at_door()
          focus.to_field()
        }
      >
        <Icon name={icons.ear}/>
        if game.hint is none { "Hint" } else { "Hear more" }
      </button>
      <button
        type="button"
        on.click={
          game.count_peek()
          @is_songbook_open = true
        }
      >
        <Icon name={icons.book_open}/>"Songbook"
      </button>
      <button
        type="button"
        disabled={game.erasable is none}
        on.click={
          game.erase()
          focus.to_field()
        }
      >
        <Icon name={icons.eraser}/>"Erase"
      </button>
    </div>
  </form>
  <p class="remark" role="status" class.refused={game.complaint is not none}>
    {game.complaint else game.outlook else advice()}
  </p>
  if game.hint is some(heard) { <Hint heard={heard}/> }
  if @is_songbook_open {
    <SongbookDialog
      on.close={
        @is_songbook_open = false
        focus.after_dialog()
      }
    />
  }
}

fn advice() -> Text {
  if game.sheet.words().is_empty() {
    "Cover every note, in as few words as you can. Start anywhere."
  } else if game.fewest_from_here == game.puzzle.par() {
    "You can still make par."
  } else {
    "If you keep these where they are, the best you can do is {game.fewest_from_here} words. That still opens the door."
  }
}

view Hint(heard: Str) {
  <p class="hint" role="status">
    "With an ear to the door, you hear"
    <span class="tiles">
      for index, letter in heard.chars.list() key index {
        if Note.all.first_where(it => it.label == "{letter}") is some(note) {
          <span class="tile note-{note.name}">"{letter}"</span>
        } else {
          <span class="tile thump">"{letter}"</span>
        }
      }
    </span>
  </p>
}
