#!/usr/bin/env node
// Plays the built site in Chromium, with real clicks, and listens to what reaches the speakers.
// A page test can't, since it sees only the page and the calls to the Speaker port. Times are read
// from the audio's own clock, so a slow machine hears the same.
import assert from "node:assert/strict";
import { spawn } from "node:child_process";
import fs from "node:fs";
import http from "node:http";
import os from "node:os";
import path from "node:path";
import { setTimeout as sleep } from "node:timers/promises";

// This runs on the audio thread, and hands over each block of samples with its position.
const recorder = `registerProcessor("recorder", class extends AudioWorkletProcessor {
  process([[samples]]) {
    this.port.postMessage([currentFrame, samples ?? new Float32Array(128)]);
    return true;
  }
});`;

// This runs ahead of the page, and puts the recorder beside the speakers.
function wiretap() {
  window.tape = { samples: new Float32Array(2 ** 24), size: 0 };
  window.AudioContext = class extends AudioContext {
    #tap = new GainNode(this);

    constructor(...options) {
      super(...options);
      tape.context = this;
      this.#tap.connect(super.destination);
      this.audioWorklet.addModule("/recorder.js").then(() => {
        const node = new AudioWorkletNode(this, "recorder", { numberOfOutputs: 0 });
        node.port.onmessage = ({ data: [frame, samples] }) => {
          tape.samples.set(samples, frame);
          tape.size = frame + samples.length;
        };
        this.#tap.connect(node);
      });
    }

    get destination() { return this.#tap; }
  };
}

const types = { ".html": "text/html", ".js": "text/javascript", ".svg": "image/svg+xml" };
const server = http.createServer((request, response) => {
  const name = request.url.split("?")[0].replace(/^\/$/, "/index.html");
  response.setHeader("content-type", types[path.extname(name)] ?? "text/css");
  if (name === "/recorder.js") return response.end(recorder);
  fs.readFile(path.join(process.env.SITE, name), (error, body) =>
    response.writeHead(error ? 404 : 200).end(body));
});
await new Promise((resolve) => server.listen(0, "127.0.0.1", resolve));

// Chromium can't make its sandbox as root, and it's shown only this site.
const profile = fs.mkdtempSync(path.join(os.tmpdir(), "listen-"));
const flags = ["--headless", "--remote-debugging-pipe", "--window-size=1400,1000"];
if (process.getuid?.() === 0) flags.push("--no-sandbox");
const chromium = spawn(
  process.env.CHROME ?? process.env.CHROME_PATH ?? "chromium",
  [...flags, `--user-data-dir=${profile}`],
  { stdio: ["ignore", "ignore", "ignore", "pipe", "pipe"] },
);
process.on("exit", () => chromium.kill());
setTimeout(() => assert.fail("it took over four minutes"), 240_000).unref();

const waiting = [];
let unread = "";
chromium.stdio[4].setEncoding("utf8").on("data", (text) => {
  const messages = (unread + text).split("\0");
  unread = messages.pop();
  for (const message of messages.map((it) => JSON.parse(it))) waiting[message.id]?.(message);
});

let sessionId;
async function send(method, params) {
  const reply = await new Promise((resolve) => {
    const id = waiting.push(resolve) - 1;
    chromium.stdio[3].write(`${JSON.stringify({ id, method, params, sessionId })}\0`);
  });
  assert.ifError(reply.error ?? reply.result.exceptionDetails);
  return reply.result;
}

async function read(expression) {
  return (await send("Runtime.evaluate", { expression, returnByValue: true })).result.value;
}

async function until(expression) {
  for (let tries = 0; tries < 1200; tries++) {
    const value = await read(expression);
    if (value) return value;
    await sleep(50);
  }
  assert.fail(`this never came true: ${expression}`);
}

async function click(label) {
  const { x, y, width, height } = await until(`[...document.querySelectorAll("button")]
    .find((it) => (it.ariaLabel ?? it.textContent) === "${label}")?.getBoundingClientRect().toJSON()`);
  const mouse = { x: x + width / 2, y: y + height / 2, button: "left", clickCount: 1 };
  for (const type of ["mousePressed", "mouseReleased"]) {
    await send("Input.dispatchMouseEvent", { type, ...mouse });
  }
}

const type = (text) => send("Input.insertText", { text });

let rate;
const now = () => read("Math.round(tape.context.currentTime * tape.context.sampleRate)");

async function recording(from, seconds) {
  const to = from + Math.round(seconds * rate);
  await until(`tape.size >= ${to}`);
  return read(`[...tape.samples.subarray(${from}, ${to})]`);
}

// Does something, and gives that many seconds from the first sound that it makes.
async function soundOf(action, seconds) {
  const from = await now();
  await action();
  const delay = await until(
    `tape.samples.subarray(${from}, tape.size).findIndex((it) => Math.abs(it) > 0.01) + 1`);
  return recording(from + delay, seconds);
}

const excerpt = (samples, at, seconds) => samples.slice(at * rate, (at + seconds) * rate);
const loudness = (samples) => Math.sqrt(samples.reduce((sum, it) => sum + it * it, 0) / samples.length);

async function expectSilence(why) {
  const samples = await recording(await now(), 1.5);
  assert.ok(loudness(excerpt(samples, 0.5, 1)) < 0.0001, `there's sound ${why}`);
}

// The strongest of all twelve notes, from the C below middle C to the top of the staff.
function noteHeard(samples) {
  assert.ok(loudness(samples) > 0.05, "a note is too quiet to hear");
  const strengths = Array.from({ length: 30 }, (_, key) => {
    const turn = 2 * Math.PI * 220 * 2 ** ((key - 9) / 12) / rate;
    const along = (wave) => samples.reduce((sum, it, index) => sum + it * wave(turn * index), 0);
    return Math.hypot(along(Math.cos), along(Math.sin));
  });
  return "C#D#EF#G#A#B"[strengths.indexOf(Math.max(...strengths)) % 12];
}

// Jingle no. 1 is disco, at 118 beats a minute. Its notes start on these eighths.
const eighth = 30 / 118;
const starts = [0, 1, 3, 6, 8, 10, 11, 12];
const tuneIn = (samples, first) =>
  starts.map((start) => noteHeard(excerpt(samples, (first + start) * eighth + 0.08, 0.15))).join("");

const { targetId } = await send("Target.createTarget", { url: "about:blank" });
({ sessionId } = await send("Target.attachToTarget", { targetId, flatten: true }));
await send("Page.enable");
await send("Page.addScriptToEvaluateOnNewDocument", { source: `(${wiretap})()` });
await send("Emulation.setEmulatedMedia", {
  features: [{ name: "prefers-reduced-motion", value: "reduce" }],
});
await send("Page.navigate", { url: `http://127.0.0.1:${server.address().port}/?tune=1&length=jingle` });

// The page makes its AudioContext for the first note, so the recorder starts too late for that one.
await click("Note 1, G");
rate = await until("tape.size && tape.context.sampleRate");
await recording(await now(), 1);
await expectSilence("when nothing is playing");

assert.equal(tuneIn(await soundOf(() => click("Play the tune"), 5), 0), "GAGEDEAG");
await expectSilence("after the tune has ended");

assert.equal(noteHeard(await soundOf(() => type("g"), 0.15)), "G");
await expectSilence("after a key");
assert.equal(noteHeard(await soundOf(() => type("a"), 0.15)), "A");
await expectSilence("after a key");

// Finishing starts the band, whose sticks count a bar in.
assert.ok(loudness(excerpt(await soundOf(() => type("rgled earwig "), 6), 5, 1)) > 0.1);
await click("Stop");
await expectSilence("after Stop");

// The guitar's solo begins after three bars.
assert.equal(tuneIn(await soundOf(() => click("Play the song"), 10), 24), "GAGEDEAG");
await click("Mute");
await expectSilence("after Mute");
await click("Note 1, G, in GARGLED");
await click("Play the song");
assert.ok(loudness(await recording(await now(), 4)) < 0.0001, "there's sound while it's muted");

sessionId = undefined;
send("Browser.close");
await new Promise((resolve) => chromium.on("close", resolve));
fs.rmSync(profile, { recursive: true, force: true, maxRetries: 5 });
server.close();
