#!/usr/bin/env node
// Plays the built site on a phone's screen, with the browser's font size turned up.
import assert from "node:assert/strict";
import { close, read, send, type, until, visit } from "./support/chromium.mjs";

// This runs in the page, and names whatever doesn't fit across the screen.
function misfits() {
  const edge = document.documentElement.clientWidth;
  const found = [];
  for (const part of document.querySelectorAll("button, dt, dd")) {
    const { left, right } = part.getBoundingClientRect();
    if (left < 0 || right > edge) found.push(`${part.ariaLabel ?? part.textContent} is past the edge`);
  }
  for (const part of document.querySelectorAll("html, dialog")) {
    if (part.scrollWidth > part.clientWidth) found.push(`${part.localName} scrolls sideways`);
  }
  return found;
}

const setFontSize = (standard) => send("Page.setFontSizes", { fontSizes: { standard } });
const failures = [];

async function expectFit(screen, selector) {
  await until(`document.querySelector("${selector}") !== null`);
  for (const size of [24, 32]) {
    await setFontSize(size);
    await until(`getComputedStyle(document.documentElement).fontSize === "${size}px"`);
    const found = await read(`(${misfits})()`);
    if (found.length > 0) failures.push(`${screen}, at ${size}: ${found.slice(0, 4).join("; ")}`);
  }
}

const press = (label) => read(`[...document.querySelectorAll("button")]
  .find((it) => (it.ariaLabel ?? it.textContent) === "${label}").click()`);

async function sing(words) {
  await until(`document.activeElement?.id === "word"`);
  await type(`${words} `);
}

await send("Emulation.setDeviceMetricsOverride", { width: 390, height: 844, deviceScaleFactor: 1, mobile: false });
await send("Emulation.setEmulatedMedia", { features: [{ name: "prefers-reduced-motion", value: "reduce" }] });
await send("Page.addScriptToEvaluateOnNewDocument", { source: "localStorage.muted = true" });

await visit("/?tune=1");
await expectFit("an empty sheet", "#word");
await press("Songbook");
await expectFit("the Songbook", ".songbook");
await press("Close");
await sing("few glad defrosted bacon bullfrog");
await expectFit("a finished sheet", ".finale");
await press("Gig book");
await expectFit("the gig book", ".gig-book");

assert.deepEqual(failures, []);
await close();
