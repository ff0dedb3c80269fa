/* In a short window the house shrinks, to leave room for the lyric sheet. */
.house {
  display: block;
  width: 100%;
  max-height: max(12rem, 100svh - var(--room-for-sheet));
  aspect-ratio: 1120 / 320;
  border-radius: 16px 16px 0 0;
}

text { font-family: var(--font-sans); font-weight: 800; text-anchor: middle; fill: var(--ink) }
.label { font-size: 19px; letter-spacing: 1px }
.stored { font-size: 38px; text-anchor: start; fill: #8275a3 }

.spill { fill: var(--lamp); opacity: 0.18; transition: opacity 1s }
.open .spill { opacity: 0.55 }
.glare { fill: var(--lamp); transition: opacity 1s }
.open .glare { opacity: 0 }

.leaf { transition: transform 1.1s cubic-bezier(0.5, 0, 0.2, 1.15), filter 1.1s }
.leaf.left { transform-origin: 0 125px }
.leaf.right { transform-origin: 220px 125px }
.open .leaf { filter: brightness(0.75) }
.open .leaf.left { transform: scaleX(-0.2) skewY(4deg) }
.open .leaf.right { transform: scaleX(-0.2) skewY(-4deg) }

/* The notice is on the outside, which faces the wall once the door has swung past halfway. */
.notice { transition: opacity 0s 0.5s }
.open .notice { opacity: 0 }

.escaping { opacity: 0; animation: escape 2.2s linear }
.escaping circle { fill: var(--note); stroke: var(--ink); stroke-width: 2.5 }
.escaping path { fill: none; stroke: var(--note); stroke-width: 4; stroke-linejoin: round }
.escaping text { font-size: 21px }

@keyframes escape {
  0% { transform: scale(0.2); opacity: 1 }
  10% { transform: translate(-50px, 0) rotate(-8deg) }
  35% { transform: translate(-190px, -8px) rotate(8deg) }
  60% { transform: translate(-310px, -58px) rotate(-8deg) }
  88% { transform: translate(-430px, -128px) rotate(8deg); opacity: 1 }
  100% { transform: translate(-475px, -142px); opacity: 0 }
}

.stuck { font-size: 46px; text-transform: uppercase; fill: #5e2020; opacity: 0; animation: splat 1.5s ease-in }

@keyframes splat {
  0% { transform: scale(0.2); opacity: 0.3 }
  6% { transform: scale(1.35, 0.9); opacity: 1 }
  14%, 35% { transform: none }
  100% { transform: translateY(70px) rotate(25deg); opacity: 1 }
}

.tail, .cat-head, .cat-eyes, .blinking { transform-box: fill-box; transform-origin: center }
.tail { transform-origin: 100% 100%; animation: swish 2.4s ease-in-out infinite alternate }
.cat-head, .cat-eyes { transition: transform 0.3s }
.cat-eyes { transform: scaleY(0.3) }
.audible .cat-eyes { transform: none }
.audible .cat-head { transform: rotate(14deg) }
.blinking { animation: blink 5s infinite }

@keyframes swish { to { transform: rotate(-22deg) } }

@keyframes blink {
  0%, 94%, 100% { opacity: 1 }
  97% { opacity: 0 }
}

/* A phone loses the picture's edges, and moves in on the band when the door opens. */
@media (max-width: 620px) {
  .house { max-height: none; aspect-ratio: 880 / 320; transition: aspect-ratio 1.1s }
  .house.open { aspect-ratio: 540 / 320 }
  .camera { transition: transform 1.1s }
  .open .camera { transform: translateX(-200px) }
}
