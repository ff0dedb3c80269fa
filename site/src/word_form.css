form { display: flex; flex-flow: row wrap; justify-content: center; align-items: stretch; gap: 0.5rem; max-width: none }

input {
  flex: 1 1 10rem;
  width: 10rem;
  max-width: 22rem;
  height: 3rem;
  border: 2px solid var(--ink);
  background: #fffdf7;
  font-size: 1.3rem;
  font-weight: 700;
  letter-spacing: 0.08em;
  text-transform: uppercase;
}

input::placeholder { font-weight: 400; letter-spacing: 0; text-transform: none }
button { height: 3rem }
.tools { display: flex; flex-wrap: wrap; justify-content: center; gap: 0.5rem }

.remark { min-height: 1.5em; margin: 0; text-align: center; font-size: 1rem; overflow-wrap: anywhere }
.refused { color: #b02a1e; font-weight: 700; animation: shake 0.3s }

.hint { display: flex; flex-wrap: wrap; justify-content: center; align-items: center; gap: 0.3rem 0.7rem; margin: 0; font-size: 1rem }
.tiles { display: flex; flex-wrap: wrap; justify-content: center; gap: 3px }

.tile {
  width: 1.6rem;
  border: 2px solid var(--ink);
  border-radius: 6px;
  background: var(--note, none);
  font: 800 1.1rem/1.8rem var(--font-sans);
  text-align: center;
}

.tile.thump { border: 2px dashed #a2947a }

@keyframes shake {
  25% { translate: -5px }
  75% { translate: 5px }
}
