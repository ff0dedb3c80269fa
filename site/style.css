@import "stet/look";

@palette { color: #7a3fc4; gray: warm; buttons: ink }

:root {
  --night: #1b1526;
  --ink: #2a2035;
  --faded-ink: #6b5f4b;
  --paper: #fbf3df;
  --paper-shade: #f3e7c9;
  --paper-edge: #cdbf9f;
  --lamp: #ffc94a;
  --radius: 10px;
  --font-heading: Rockwell, "Roboto Slab", "DejaVu Serif", Georgia, serif;
}

html, body { background: var(--night) }

/* Each of the seven letters has the same color wherever it appears. */
.note-a { --note: #ff8577 }
.note-b { --note: #ffab4d }
.note-c { --note: #ffdf55 }
.note-d { --note: #8fdc72 }
.note-e { --note: #5fd8d0 }
.note-f { --note: #88b6ff }
.note-g { --note: #dba0ff }

.page { max-width: 72rem; margin-inline: auto; padding: 0 1rem 2rem; background: none }

main { --room-for-sheet: 30rem }
main:has(.phrase:nth-child(3)) { --room-for-sheet: 40rem }

.masthead {
  display: flex;
  flex-wrap: wrap;
  align-items: center;
  justify-content: space-between;
  gap: 0.4rem 1rem;
  padding-block: 0.75rem;
}

.masthead h1 { margin: 0 auto 0 0; color: var(--paper); font-size: clamp(1.25rem, 3vw, 1.7rem); font-weight: 700 }

.picker { display: flex; flex-wrap: wrap; justify-content: center; gap: 0.35rem }
.picker button { border: 1px solid #4a3d61; background: none; color: var(--paper); white-space: nowrap }
.picker button:hover { background: #ffffff14 }
.picker button[aria-pressed="true"] { border-color: var(--lamp); color: var(--lamp) }
.picker small { color: #b3a6c7 }

.premise { margin: 0 0 0.8rem; color: #d9cfe8; font-size: 0.95rem }
.example { color: #9184a8; letter-spacing: 0.04em; text-transform: uppercase }
.example span { color: var(--note) }

.paper {
  display: grid;
  grid-template-columns: 100%;
  gap: 0.6rem;
  padding: 0.9rem 1.25rem 1.1rem;
  border-radius: 0 0 16px 16px;
  background: var(--paper);
  color: var(--ink);
}

/* An ordinary button on paper, whether that's the lyric sheet or the gig book. */
.paper button:not(.primary, .plain, .link),
.gig-book header button { border: 1px solid var(--paper-edge); background: var(--paper-shade); color: var(--ink) }
.paper button:not(.primary, .plain, .link, :disabled):hover { background: #ecdcb4 }
.paper button.primary { background: var(--ink); color: var(--paper) }

.sheet-head { display: flex; flex-wrap: wrap; align-items: center; gap: 0.5rem 0.9rem }
.sheet-head h2 { margin: 0; font-size: 1.1rem }

.transport { display: flex; flex-wrap: wrap; justify-content: center; gap: 0.35rem }
.paper .transport button.play { min-width: 9.2rem; border: 2px solid var(--ink); background: var(--lamp); font-weight: 700 }

.tally { display: flex; flex-wrap: wrap; justify-content: center; gap: 0.3rem 1.2rem; margin: 0 0 0 auto }
.tally div { display: flex; align-items: baseline; gap: 0.4rem }
.tally dt, .style { color: var(--faded-ink) }
.tally dd { margin: 0; font: 700 1.4rem/1 var(--font-heading) }

/* Here and in src/, a limit in vw holds large text to the screen. The usual size never reaches it. */
@media (max-width: 520px) {
  .page { padding-inline: min(0.4rem, 2vw) }
  .tally { margin-inline: auto }
  .sheet-head, .masthead { justify-content: center }
  .masthead { column-gap: 0.5rem }
  .masthead h1 { margin: 0; font-size: 1.1rem; text-align: center }
  .picker { margin-inline: -6px }
  .picker button { padding-inline: 0.55rem; font-size: 0.85rem }
  .picker small { display: none }
  .premise { font-size: 0.85rem; text-align: center }
  .paper { padding-inline: min(0.6rem, 3vw) }
}

@media (prefers-reduced-motion: reduce) {
  *, ::before, ::after { animation: none !important; transition: none !important }
}
