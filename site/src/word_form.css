form { display: flex; flex-flow: row wrap; justify-content: center; align-items: stretch; gap: 0.5rem; max-width: none }

input {
  flex: 1 1 10rem;
  width: 10rem;
  max-width: 22rem;
  height: 3rem;
  border: 2px solid var(--ink);
  background: #fffdf7;
  font-size: 1.3rem;
  font-weight: 700;
  letter-spacing: 0.08em;
  text-transform: uppercase;
}

input::placeholder { font-weight: 400; letter-spacing: 0; text-transform: none }
button { height: 3rem }
.tools { display: flex; gap: 0.5rem }

.remark { min-height: 1.5em; margin: 0; text-align: center; font-size: 1rem; overflow-wrap: anywhere }
.refused { color: #b02a1e; font-weight: 700; animation: shake 0.3s }

@keyframes shake {
  25% { translate: -5px }
  75% { translate: 5px }
}
