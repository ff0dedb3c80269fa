import ./game
import ./staff { Staff }

view Page() {
  <div class="page dark">
    <header class="masthead">
      <h1>"Seven Letters Get Upstairs"</h1>
    </header>
    <main>
      <section class="paper light" aria-label="Lyric sheet">
        <Staff tones={game.tones} sheet={game.sheet} on.pick={game.move_to(value)}/>
      </section>
    </main>
  </div>
}
