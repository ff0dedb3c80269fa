#!/usr/bin/env node
// Times each key in the built site, on epics where making room is hardest. Their tunes repeat the
// most pairs of notes among the first 100,000, and the words were picked to slow the search.
import assert from "node:assert/strict";
import { close, read, send, type, until, visit } from "./support/chromium.mjs";

const limitMs = 150;

// A dash is an open note.
const sheets = {
  88762: "bay den dam dam hag he den hag end gem lad end ear bay by lad a -",
  86898: "gig gem dub lad end hag hag end bay - gem lad bay - - hag - end",
  5897: "do ear gem dam - - - den ear den lad lab end hag - lad - den hag",
};
const typed = ["a", "do", "he", "go", "ear", "end", "den", "lad", "hag", "gem", "bay", "aged", "dead"];

function saved(sheet) {
  const words = [];
  let start = 0;
  for (const spelling of sheet.split(" ")) {
    if (spelling !== "-") words.push({ start, spelling });
    start += spelling.match(/[a-g-]/g).length;
  }
  return words;
}

const remark = () => read(`document.querySelector(".remark").textContent`);

// The time that the slowest of the word's keys took, and what the line then said.
async function timeKeys(word) {
  await read(`document.querySelector("#word").select()`);
  let slowest = 0;
  for (const letter of word) {
    const began = performance.now();
    await type(letter);
    await remark();
    slowest = Math.max(slowest, performance.now() - began);
  }
  return [slowest, await remark()];
}

for (const [seed, sheet] of Object.entries(sheets)) {
  const words = saved(sheet);
  const progress = JSON.stringify({ [`epic-${seed}`]: { words } });
  await send("Page.addScriptToEvaluateOnNewDocument", {
    source: `localStorage.progress = ${JSON.stringify(progress)}; localStorage.muted = true`,
  });
  await visit(`/?tune=${seed}&length=epic`);
  await until(`document.querySelector("h2")?.textContent === "Epic no. ${seed}"`);
  assert.equal(await read(`document.querySelectorAll(".inked.first").length`), words.length);

  let worst = 0, said = "";
  for (const word of typed) {
    // The best of three leaves out the pauses of a busy machine.
    const tries = [await timeKeys(word), await timeKeys(word), await timeKeys(word)];
    const ms = Math.min(...tries.map(([it]) => it));
    assert.ok(ms < limitMs, `a key of ${word} took ${ms.toFixed(0)} ms on epic ${seed}`);
    worst = Math.max(worst, ms);
    said += tries[0][1];
  }

  assert.match(said, /moving|in place of/);
  console.log(`Epic no. ${seed}: the slowest key took ${worst.toFixed(0)} ms.`);
}

await close();
