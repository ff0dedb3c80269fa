#!/usr/bin/env node
// Plays the built site in Chromium, with real clicks, and listens to what reaches the speakers.
// A page test can't, since it sees only the page and the calls to the Speaker port. Times are read
// from the audio's own clock, so a slow machine hears the same.
import assert from "node:assert/strict";
import { click, close, extras, read, send, type, until, visit } from "./support/chromium.mjs";

// This runs on the audio thread, and hands over each block of samples with its position.
const recorder = `registerProcessor("recorder", class extends AudioWorkletProcessor {
  process([[samples]]) {
    this.port.postMessage([currentFrame, samples ?? new Float32Array(128)]);
    return true;
  }
});`;

// This runs ahead of the page, and puts the recorder beside the speakers.
function wiretap() {
  window.tape = { samples: new Float32Array(2 ** 24), size: 0 };
  window.AudioContext = class extends AudioContext {
    #tap = new GainNode(this);

    constructor(...options) {
      super(...options);
      tape.context = this;
      this.#tap.connect(super.destination);
      this.audioWorklet.addModule("/recorder.js").then(() => {
        const node = new AudioWorkletNode(this, "recorder", { numberOfOutputs: 0 });
        node.port.onmessage = ({ data: [frame, samples] }) => {
          tape.samples.set(samples, frame);
          tape.size = frame + samples.length;
        };
        this.#tap.connect(node);
      });
    }

    get destination() { return this.#tap; }
  };
}

let rate;
const now = () => read("Math.round(tape.context.currentTime * tape.context.sampleRate)");

async function recording(from, seconds) {
  const to = from + Math.round(seconds * rate);
  await until(`tape.size >= ${to}`);
  return read(`[...tape.samples.subarray(${from}, ${to})]`);
}

// Does something, and gives that many seconds from the first sound that it makes.
async function soundOf(action, seconds) {
  const from = await now();
  await action();
  const delay = await until(
    `tape.samples.subarray(${from}, tape.size).findIndex((it) => Math.abs(it) > 0.01) + 1`);
  return recording(from + delay, seconds);
}

const excerpt = (samples, at, seconds) => samples.slice(at * rate, (at + seconds) * rate);
const loudness = (samples) => Math.sqrt(samples.reduce((sum, it) => sum + it * it, 0) / samples.length);

async function expectSilence(why) {
  const samples = await recording(await now(), 1.5);
  assert.ok(loudness(excerpt(samples, 0.5, 1)) < 0.0001, `there's sound ${why}`);
}

// The strongest of all twelve notes, from the C below middle C to the top of the staff.
function noteHeard(samples) {
  assert.ok(loudness(samples) > 0.05, "a note is too quiet to hear");
  const strengths = Array.from({ length: 30 }, (_, key) => {
    const turn = 2 * Math.PI * 220 * 2 ** ((key - 9) / 12) / rate;
    const along = (wave) => samples.reduce((sum, it, index) => sum + it * wave(turn * index), 0);
    return Math.hypot(along(Math.cos), along(Math.sin));
  });
  return "C#D#EF#G#A#B"[strengths.indexOf(Math.max(...strengths)) % 12];
}

// Jingle no. 1 is disco, at 118 beats a minute. Its notes start on these eighths.
const eighth = 30 / 118;
const starts = [0, 1, 3, 6, 8, 10, 11, 12];
const tuneIn = (samples, first) =>
  starts.map((start) => noteHeard(excerpt(samples, (first + start) * eighth + 0.08, 0.15))).join("");

extras["/recorder.js"] = recorder;
await send("Page.addScriptToEvaluateOnNewDocument", { source: `(${wiretap})()` });
await send("Emulation.setEmulatedMedia", {
  features: [{ name: "prefers-reduced-motion", value: "reduce" }],
});
await visit("/?tune=1&length=jingle");

// The page makes its AudioContext for the first note, so the recorder starts too late for that one.
await click("Note 1, G");
rate = await until("tape.size && tape.context.sampleRate");
await recording(await now(), 1);
await expectSilence("when nothing is playing");

assert.equal(tuneIn(await soundOf(() => click("Play the tune"), 5), 0), "GAGEDEAG");
await expectSilence("after the tune has ended");

assert.equal(noteHeard(await soundOf(() => type("g"), 0.15)), "G");
await expectSilence("after a key");
assert.equal(noteHeard(await soundOf(() => type("a"), 0.15)), "A");
await expectSilence("after a key");

// Finishing starts the band, whose sticks count a bar in.
assert.ok(loudness(excerpt(await soundOf(() => type("rgled earwig "), 6), 5, 1)) > 0.1);
await click("Stop");
await expectSilence("after Stop");

// The guitar's solo begins after three bars.
assert.equal(tuneIn(await soundOf(() => click("Play the song"), 10), 24), "GAGEDEAG");
await click("Mute");
await expectSilence("after Mute");
await click("Note 1, G, in GARGLED");
await click("Play the song");
assert.ok(loudness(await recording(await now(), 4)) < 0.0001, "there's sound while it's muted");

await close();
