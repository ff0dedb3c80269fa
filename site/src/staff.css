.staff {
  --staff-height: 88px;
  display: grid;
  grid-template-columns: calc(50% + 17px) 1fr;
  row-gap: 0.25rem;
}

.phrase { display: flex; align-items: stretch; min-width: 0 }
.phrase:only-child { grid-column: 1 / -1; width: min(100%, 46rem); margin-inline: auto }
.phrase:nth-child(even) .clef { display: none }

svg { display: block; height: var(--staff-height); fill: var(--ink) }
.clef { flex: none; width: calc(var(--staff-height) * 0.375) }
.engraving { width: 100% }
.line { stroke: #b3a58a; stroke-width: 1 }
.ink { fill: none; stroke: var(--ink); stroke-width: 1.7; stroke-linecap: round }
.clef .ink { stroke-width: 2.2 }
.head { fill: var(--note); stroke: var(--ink); stroke-width: 1.7 }
.head.hollow { fill: var(--paper) }

.cell {
  position: relative;
  flex: 1 1 0;
  min-width: 0;
  display: flex;
  flex-direction: column;
  align-items: center;
  gap: 0;
  padding: 0 0 6px;
  border-radius: 8px;
  color: var(--ink);
  cursor: pointer;
}

.cell:hover { background: #0000000d }
.cell[aria-current] { background: #ffc94a55 }

.ends-bar::after {
  content: "";
  position: absolute;
  right: 0;
  top: calc(var(--staff-height) * 0.225);
  height: calc(var(--staff-height) * 0.5);
  border-right: 1.5px solid #8c7f66;
}

.letter {
  display: grid;
  place-items: center;
  width: 2rem;
  height: 2rem;
  margin-bottom: 8px;
  border: 2px solid var(--ink);
  border-radius: 50%;
  background: var(--note);
  font: 800 1.1rem/1 var(--font-sans);
  transition: transform 0.12s;
}

.sounding .letter { transform: translateY(-4px) scale(1.3); box-shadow: 0 0 14px 4px var(--note) }
.sounding .head { stroke-width: 3 }

.lyric, .blank { flex: 1; min-height: 2.1rem }
.blank { width: 70%; border-bottom: 2px dotted #a2947a }
[aria-current] .blank { border-bottom: 3px solid var(--ink) }

.lyric {
  align-self: stretch;
  display: grid;
  place-items: center;
  background: var(--ink);
  color: #ddd2e6;
  font-size: 0.85rem;
  line-height: 1;
  text-align: center;
  white-space: normal;
  overflow-wrap: anywhere;
}

.lyric b { color: var(--note); font-size: 1.4em; font-weight: 800 }
.lyric.penciled { background: var(--note); color: var(--ink) }
.lyric.wrong { background: #b02a1e1f; color: #b02a1e; text-decoration: line-through }
.lyric:not(.inked) b { color: inherit }
.lyric.first { margin-left: 3px; border-start-start-radius: 10px; border-end-start-radius: 10px }
.lyric.last { margin-right: 3px; border-start-end-radius: 10px; border-end-end-radius: 10px }

/* Forced colors drop backgrounds and leave pictures alone, so here the sheet is drawn in the system's
   own colors. A placed word is a solid bar, a draft has a broken edge, and the cursor has a frame. */
@media (forced-colors: active) {
  .staff, .cell { --ink: CanvasText; --paper: Canvas; --note: Canvas; forced-color-adjust: none }
  .cell { border: 0; background: none; outline-color: CanvasText }
  .cell[aria-current] { background: none; box-shadow: inset 0 0 0 3px Highlight }
  .sounding .letter { box-shadow: none }
  .line { stroke: CanvasText }
  .head { fill: CanvasText }
  .ends-bar::after, .blank { border-color: CanvasText }

  .lyric.inked { color: Canvas }
  .lyric.penciled, .lyric.wrong { border-block: 2px dashed; background: none; color: CanvasText }
  .lyric.wrong { border-block-style: dotted }
  .lyric.first:not(.inked) { border-left: 2px solid }
  .lyric.last:not(.inked) { border-right: 2px solid }
}

@media (max-width: 860px) {
  .staff { grid-template-columns: 100% }
  .phrase:nth-child(even) .clef { display: block }
}

@media (max-width: 520px) {
  .staff { --staff-height: 64px }
  .letter { width: min(1.7rem, 9vw); height: min(1.7rem, 9vw); margin-bottom: 5px; font-size: min(0.95rem, 6vw) }
  .lyric, .blank { min-height: 1.8rem; font-size: min(0.7rem, 4.5vw) }
}
