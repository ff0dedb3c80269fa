.band { stroke: var(--ink); stroke-width: 2.5; stroke-linecap: round; stroke-linejoin: round }
text { font-family: var(--font-sans); font-weight: 800; text-anchor: middle; fill: var(--ink); stroke: none }

.limb { fill: none; stroke-width: 6 }
.bulb { fill: var(--note) }
.rays { transform-origin: 220px 150px }
.drumstick { stroke-width: 5; transform-box: fill-box; transform-origin: bottom }
.mouth { transform-box: fill-box; transform-origin: top; transform: scaleY(0.45) }

.playing .rays { animation: spin calc(var(--beat) * 4) linear infinite }
.playing .bobbing { animation: bob calc(var(--beat) / 2) ease-out infinite alternate }
.playing .swaying { animation: sway var(--beat) ease-in-out infinite alternate }
.playing .drumstick { animation: drum calc(var(--beat) / 2) ease-in infinite alternate }
.playing .strumming { animation: strum calc(var(--beat) / 4) linear infinite alternate }
.playing .offbeat { animation-direction: alternate-reverse }
.singing .mouth { transform: none; animation: sing calc(var(--beat) / 2) infinite alternate }

@keyframes spin { to { transform: rotate(30deg) } }
@keyframes bob { from { transform: translateY(5px) scaleX(1.04) } }
@keyframes sway { from { transform: rotate(-5deg) } to { transform: rotate(5deg) } }
@keyframes drum { to { transform: scaleY(-0.4) } }
@keyframes strum { to { transform: translateY(10px) } }
@keyframes sing { to { transform: scale(0.7, 0.5) } }
