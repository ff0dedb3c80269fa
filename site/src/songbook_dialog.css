.songbook { width: min(44rem, 94vw); max-width: none; background: var(--paper); color: var(--ink) }
header { display: flex; align-items: center; justify-content: space-between; gap: 1rem }
h2 { margin: 0 }
h3 { margin-bottom: 0.4rem; letter-spacing: 0.08em }
.choices { display: flex; flex-wrap: wrap; align-items: center; gap: 0.35rem }
