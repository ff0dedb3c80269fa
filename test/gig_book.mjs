#!/usr/bin/env node
// Times the gig book and typing in the built site, with three years of days and a thousand epics
// saved, both in an older save and under each tune's own key.
import assert from "node:assert/strict";
import { close, press, read, send, type, until, visit } from "./support/chromium.mjs";
import { dayNumber, wordFor } from "./support/tunes.mjs";

const limitMs = { key: 150, page: 400 };

const days = Array.from({ length: 1096 }, (_, ago) => ["single", dayNumber(ago)]);
const epics = Array.from({ length: 1000 }, (_, index) => ["epic", index + 1]);
const texts = (selector) =>
  read(`[...document.querySelectorAll("${selector}")].map((it) => it.textContent)`);

// A word for each note is the longest lyric that a tune can have.
async function lyricOf([length, seed]) {
  await read(`history.pushState(null, "", "/?tune=${seed}&length=${length}");
    dispatchEvent(new PopStateEvent("popstate"))`);
  await drawn();
  return (await texts(".letter")).map((letter) => wordFor[letter]);
}

const drawn = () => send("Runtime.evaluate", {
  expression: "new Promise((done) => requestAnimationFrame(() => setTimeout(done)))",
  awaitPromise: true,
});

async function time(step) {
  const began = performance.now();
  await step();
  await drawn();
  return performance.now() - began;
}

await visit("/?tune=0");
await until(`document.querySelector("#word") !== null`);

// Only the tunes that get drawn need their own lyrics. The rest borrow one of the same size.
const entries = [];
for (const tunes of [days, epics]) {
  let lyric;
  for (const [index, tune] of tunes.entries()) {
    if (index < 64) lyric = await lyricOf(tune);
    const words = lyric.map((spelling, start) => ({ start, spelling }));
    entries.push([tune.join("-"), index < 64 ? words : words.slice(0, 8), lyric]);
  }
}

const saves = {
  "an older save": {
    progress: JSON.stringify(Object.fromEntries(entries.map(([key, words]) => [key, { words }]))),
  },
  "a key for each tune": Object.fromEntries(entries.map(([key, words, lyric]) => {
    const best = { lyric, hint_count: 0, has_seen_answer: false };
    return [`progress/${key}`, JSON.stringify({ words, best, was_finished_on_its_day: true })];
  })),
};

for (const [name, stored] of Object.entries(saves)) {
  await read(`localStorage.clear();
    void Object.assign(localStorage, ${JSON.stringify({ ...stored, muted: "true" })})`);
  await visit("/?tune=1");
  await until(`document.querySelector("h2")?.textContent === "Single no. 1"`);

  // The best of three leaves out the pauses of a busy machine.
  const tries = { key: [], opening: [], paging: [] };
  for (let round = 0; round < 3; round++) {
    let slowest = 0;
    await read(`document.querySelector("#word").focus()`);
    for (const key of "lifeguard defrosted bacon bullfrog") {
      slowest = Math.max(slowest, await time(() => type(key)));
    }

    tries.key.push(slowest);
    await type(" ");
    await until(`document.querySelector(".finale") !== null`);
    await press("Start over");

    tries.opening.push(await time(() => press("Gig book")));
    tries.paging.push(await time(() => press("Previous month")));
    const streak = stored.progress ? "0 days" : "1,096 days";
    assert.deepEqual(await texts(".streaks dd"), [streak, streak]);
    assert.deepEqual(await texts(".day:not([data-mark=finished])"), []);
    const rows = await texts(".tune");
    assert.equal(rows[0], "Single no. 1 4 words, right on par.");
    assert.match(rows[1], /^Epic no\. 1 32 words, \d+ over par\.$/);
    await press("Close");
    await drawn();
  }

  for (const [step, times] of Object.entries(tries)) {
    const ms = Math.min(...times);
    console.log(`With ${name}, ${step} took ${times.map((it) => it.toFixed(0)).join(", ")} ms.`);
    assert.ok(ms < (step === "key" ? limitMs.key : limitMs.page), `${step} lags, with ${name}`);
  }
}

await close();
