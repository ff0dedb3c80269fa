.finale { display: grid; justify-items: center; gap: 0.6rem; text-align: center; overflow-wrap: anywhere; outline: none }
p { margin: 0; font-size: 1rem }

.karaoke { font: 700 clamp(1.15rem, 3vw, 1.8rem) / 1.35 var(--font-heading) }
.karaoke span { display: inline-block; padding-inline: 0.18em; border-radius: 8px; transition: 0.12s }
.karaoke .sung { background: var(--lamp); rotate: -2deg }

.buttons { display: flex; flex-wrap: wrap; justify-content: center; gap: 0.5rem }
button { max-width: 100%; min-height: 2.5rem; white-space: normal }

details { padding: 0; border: 0 }
summary { justify-content: center; cursor: pointer }
