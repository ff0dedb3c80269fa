.opener { border: 1px solid var(--lamp); background: var(--lamp); color: var(--ink); font-weight: 700; white-space: nowrap }
.opener:hover { background: #ffd978 }

/* It's a notebook, with its spine in the red of the basement door. Its top stays put as months turn. */
.gig-book {
  width: min(30rem, 96vw);
  max-width: none;
  max-height: calc(100dvh - 2rem);
  margin-block: 1rem auto;
  padding: min(1rem, 5vw);
  border: 0;
  border-inline-start: min(0.6rem, 3vw) solid #b8423a;
  background: var(--paper);
  color: var(--ink);
}

header { display: flex; align-items: center; justify-content: space-between; gap: 1rem }
h2 { margin: 0; font: 700 1.5rem var(--font-heading) }

.streaks { display: grid; grid-template-columns: repeat(auto-fit, minmax(7rem, 1fr)); gap: 0.6rem; margin: 0.6rem 0 0.8rem }
.streaks div { padding: 0.5rem 0.8rem; border-radius: var(--radius); background: var(--ink) }
.streaks dt { color: #d9cfe8 }
.streaks dd { margin: 0; color: var(--lamp); font: 700 1.4rem/1.2 var(--font-heading) }

h3 { margin: 0 0 0.3rem; font: 700 1.1rem var(--font-heading) }
.nothing { margin: 0.4rem 0 0; color: var(--faded-ink); font-style: italic }

ul { margin: 0; padding: 0; list-style: none }
li { margin: 0; border-top: 1px solid var(--paper-edge) }
.tune { display: grid; justify-content: start; gap: 0; width: 100%; padding: 0.4rem 0.5rem; text-align: start }
.tune:hover { background: var(--paper-shade) }
.tune span { color: var(--faded-ink) }

@media (max-width: 520px) {
  .opener { gap: 0.25rem; padding-inline: 0.5rem; font-size: 0.85rem }
}
