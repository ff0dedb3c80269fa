// Lists the words that fit at the cursor, for the player to pick from.
import widgets/dialog
import ./game
import ./shelves { Shelf, shelves_at }
import ./spelling_choice
import ./words { Word, spell_out }

const words_shown_at_first = 30

pub view SongbookDialog(on.close) {
  live shelves = shelves_at(game.book.words, spelling_choice.dialect, game.sheet, game.sheet.cursor)

  <dialog.Dialog class="songbook" aria-label="Songbook" on.close={on.close()}>
    <header>
      <h2>"Words that fit from note {game.sheet.cursor + 1}"</h2>
      <button type="button" on.click={on.close()}>"Close"</button>
    </header>
    <p>
      "The band knows {game.book.words.size.with_commas()} words. The longest isn’t always the best."
    </p>
    for shelf in @shelves {
      <ShelfOfWords
        shelf={shelf}
        on.pick={
          game.choose(value)
          on.close()
        }
      />
    }
  </dialog.Dialog>
}

view ShelfOfWords(shelf: Shelf, on.pick: Word) {
  var shows_all = false
  live shown = if @shows_all {
    shelf.words.size
  } else {
    min(shelf.words.size, words_shown_at_first)
  }

  <section>
    <h3>{spell_out(shelf.words[0].notes)}</h3>
    <div class="choices">
      for index, word in shelf.words[..@shown] key word.spelling {
        // "and N more" goes when it's pressed, so the word that takes its place takes the focus.
        <button
          type="button"
          class="small"
          autofocus={index == words_shown_at_first}
          on.click={on.pick(word)}
        >
          {word.spelling}
        </button>
      }
      if @shown < shelf.words.size {
        <button type="button" class="link" on.click={@shows_all = true}>
          "and {shelf.words.size - @shown} more"
        </button>
      }
    </div>
  </section>
}
