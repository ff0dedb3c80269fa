import ./game
import ./staff { Staff }
import ./tunes { TunePicker }
import ./word_form { WordForm }

view Page() {
  <div class="page dark">
    <header class="masthead">
      <h1>"Seven Letters Get Upstairs"</h1>
      <TunePicker/>
    </header>
    <main>
      <section class="paper light" aria-label="Lyric sheet">
        <header class="sheet-head"><h2>{tunes.title}</h2><Tally/></header>
        <Staff
          tones={game.tones}
          sheet={game.sheet}
          draft={game.draft}
          on.pick={
            game.move_to(value)
            word_form.focus()
          }
        />
        <WordForm key={game.id}/>
      </section>
    </main>
  </div>
}

view Tally() {
  <dl class="tally">
    <div><dt>"Notes left"</dt><dd>{game.sheet.open_count()}</dd></div>
    <div><dt>"Words"</dt><dd>{game.sheet.words().size}</dd></div>
    <div><dt>"Par"</dt><dd>{game.puzzle.par()}</dd></div>
  </dl>
}
