#!/usr/bin/env node
// Plays the built site on a phone's screen, with the browser's font size turned up.
import assert from "node:assert/strict";
import { close, press, read, send, type, until, visit } from "./support/chromium.mjs";
import { dayNumber, wordFor } from "./support/tunes.mjs";

// This runs in the page. Each control, icon and line of text has to be inside the screen, and inside
// any button, tile or dialog that it's in. A note's letter grows past its button while it's sounding.
function misfits() {
  const found = new Set();
  const screen = { left: 0, right: document.documentElement.clientWidth };

  function check(name, { left, right, width }, parent) {
    const holders = ["button, .days > *, .streaks div", "dialog"].map((it) => parent.closest(it)?.getBoundingClientRect() ?? screen);
    const isInside = (holder) => left > holder.left - 0.5 && right < holder.right + 0.5;
    if (width > 0 && ![screen, ...holders].every(isInside)) found.add(`"${name}" sticks out`);
  }

  for (const part of document.querySelectorAll("button, input, summary, button svg, :not(.sounding) > .letter")) {
    check(part.closest("[aria-label]:is(button, input)")?.ariaLabel ?? part.textContent, part.getBoundingClientRect(), part.parentElement);
  }

  const texts = document.createTreeWalker(document.body, NodeFilter.SHOW_TEXT);
  for (let text; (text = texts.nextNode());) {
    if (text.parentElement.closest("svg, .sr-only")) continue;
    const range = new Range();
    range.selectNode(text);
    check(text.data, range.getBoundingClientRect(), text.parentElement);
  }

  for (const part of document.querySelectorAll("html, dialog")) {
    if (part.scrollWidth > part.clientWidth) found.add(`${part.localName} scrolls sideways`);
  }
  return [...found];
}

const setFontSize = (standard) => send("Page.setFontSizes", { fontSizes: { standard } });
const failures = [];

async function expectFit(screen, selector) {
  await until(`document.querySelector("${selector}") !== null`);
  for (let size = 16; size <= 32; size++) {
    await setFontSize(size);
    await until(`getComputedStyle(document.documentElement).fontSize === "${size}px"`);
    const found = await read(`(${misfits})()`);
    if (found.length > 0) failures.push(`${screen}, at ${size}: ${found.slice(0, 4).join("; ")}`);
  }
}

async function sing(words) {
  await until(`document.activeElement?.id === "word"`);
  await type(`${words} `);
}

await send("Emulation.setDeviceMetricsOverride", { width: 390, height: 844, deviceScaleFactor: 1, mobile: false });
await send("Emulation.setEmulatedMedia", { features: [{ name: "prefers-reduced-motion", value: "reduce" }] });
await send("Page.addScriptToEvaluateOnNewDocument", { source: "localStorage.muted = true" });

await visit("/?tune=1");
await expectFit("an empty sheet", "#word");
await press("Songbook");
await expectFit("the Songbook", ".songbook");
await press("Close");
await sing("few glad defrosted bacon bullfrog");
await expectFit("a finished sheet", ".finale");
await press("Gig book");
await expectFit("the gig book", ".gig-book");

// The rest have the longest of everything: a word, a streak, a month's name and a tune's title.
const words = Object.values(wordFor).map((spelling) => ({ start: 0, spelling }));
const entry = JSON.stringify({ words, was_finished_on_its_day: true });
const saves = { "progress/epic-99999999": entry };
for (let ago = 0; ago < 1096; ago++) saves[`progress/single-${dayNumber(ago)}`] = entry;
await read(`void Object.assign(localStorage, ${JSON.stringify(saves)})`);

await visit("/?tune=716&length=jingle");
await until(`document.querySelector("h2")?.textContent === "Jingle no. 716"`);
await press("Songbook");
await until(`document.querySelector(".songbook") !== null`);
await read(`for (const more of document.querySelectorAll(".songbook .link")) more.click()`);
await expectFit("a Songbook with long words", ".songbook");
await press("Close");
await sing("responsibilities a by a he do");
await press("Note 1, E, in RESPONSIBILITIES");
await press("Show a lyric that makes par");
await expectFit("a finished sheet with a long word", "details[open]");

await read(`Storage.prototype.setItem = () => { throw new DOMException("", "QuotaExceededError") }`);
await press("Start over");
await press("Hint");
await sing("antidisestablishmentarianism");
await expectFit("a hint, a best, a refused word and a notice", "body:has(.hint):has(.best):has(.refused) .toast");

await visit("/?tune=99999999&length=epic");
await expectFit("an epic", ".phrase:nth-child(4)");
await press("Gig book");
while (!(await until(`document.querySelector("dialog h3")?.textContent`)).startsWith("September")) {
  await press("Previous month");
}
await expectFit("a full gig book", ".day[data-mark]");

assert.deepEqual(failures, []);
await close();
