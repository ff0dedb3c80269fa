label { width: fit-content; margin: 0.3rem auto 0; padding: 0.75rem; color: var(--paper); font-size: 1rem; cursor: pointer }
