header { display: flex; align-items: center; justify-content: space-between; margin-bottom: 0.4rem }
h3 { margin: 0; font: 700 min(1.1rem, 7vw) var(--font-heading); text-align: center }

.days { display: grid; grid-template-columns: repeat(7, minmax(0, 1fr)); gap: 3px; text-align: center }
.days small, .legend { color: var(--faded-ink) }
.days small { font-size: min(var(--small), 4.6vw) }

.day {
  display: flex;
  flex-direction: column;
  align-items: center;
  justify-content: center;
  gap: 1px;
  height: 2.8rem;
  padding: 0;
  border: 2px solid transparent;
  border-radius: 8px;
  background: var(--paper-shade);
  color: var(--ink);
  font-weight: 600;
  line-height: 1.1;
}

.day:disabled { background: none }
.day[data-mark="par"] { border-color: var(--ink); background: var(--lamp) }
.day[data-mark="finished"] { border-color: var(--ink); background: #bfe8ad }
.day[data-mark="begun"] { border: 2px dashed var(--faded-ink); background: #fffdf7 }
.day[aria-current] { box-shadow: 0 0 0 2px #b8423a; font-weight: 800; text-decoration: underline }
.day:not(:disabled):hover { filter: brightness(0.94) }

.legend { display: flex; flex-wrap: wrap; justify-content: center; gap: 0 1rem; margin: 0.5rem 0 0; font-size: 0.85rem }
.legend span { display: flex; align-items: center; gap: 0.25rem }
