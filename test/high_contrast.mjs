#!/usr/bin/env node
// Takes pictures of the built site in forced colors, and reads the sheet back from their pixels.
import assert from "node:assert/strict";
import { close, read, send, type, until, visit } from "./support/chromium.mjs";

// There are this many of a picture's pixels across each of the page's.
const scale = 2;

// This runs in the page, and gives how bright each pixel of a PNG is, as WCAG measures it.
async function brightness(base64) {
  const image = await createImageBitmap(new Blob([Uint8Array.from(atob(base64), (it) => it.charCodeAt())]));
  const canvas = new OffscreenCanvas(image.width, image.height).getContext("2d");
  canvas.drawImage(image, 0, 0);
  const { data, width } = canvas.getImageData(0, 0, image.width, image.height);
  const light = (at) => (data[at] / 255) ** 2.2;
  const pixels = Array.from({ length: data.length / 4 }, (_, it) =>
    Math.round(21.26 * light(4 * it) + 71.52 * light(4 * it + 1) + 7.22 * light(4 * it + 2)));
  return { width, pixels };
}

const standApart = (a, b) => (Math.max(a, b) + 5) / (Math.min(a, b) + 5) >= 4.5;
const boxes = (selector) =>
  read(`[...document.querySelectorAll("${selector}")].map((it) => it.getBoundingClientRect().toJSON())`);

async function picture({ x, y, width, height }) {
  const clip = { x: Math.floor(x), y: Math.floor(y), width: Math.ceil(width), height: Math.ceil(height), scale };
  const { data } = await send("Page.captureScreenshot", { clip });
  const { result: { value } } = await send("Runtime.evaluate", {
    expression: `(${brightness})("${data}")`, awaitPromise: true, returnByValue: true,
  });
  const at = (x, y) => value.pixels[Math.floor((y - clip.y) * scale) * value.width + Math.floor((x - clip.x) * scale)];
  return { pixels: value.pixels, isInked: (x, y) => standApart(at(x, y), value.pixels[0]) };
}

// This runs in the page, and gives some points along the outline of each shape.
function outlines(selector) {
  const shown = [...document.querySelectorAll(selector)].filter((it) => it.closest("svg").checkVisibility());
  return shown.map((shape) => ({
    name: shape.outerHTML,
    points: [0.1, 0.3, 0.5, 0.7, 0.9].map((part) => DOMPoint
      .fromPoint(shape.getPointAtLength(part * shape.getTotalLength()))
      .matrixTransform(shape.getScreenCTM()).toJSON()),
  }));
}

async function faintShapes(selector) {
  const { isInked } = await picture((await boxes(".staff"))[0]);
  const shapes = await read(`(${outlines})("${selector}")`);
  assert.ok(shapes.length > 16);
  const near = [-0.75, 0, 0.75];
  const isPlain = ({ x, y }) => near.some((dx) => near.some((dy) => isInked(x + dx, y + dy)));
  return shapes.filter((it) => !it.points.every(isPlain)).map((it) => it.name);
}

// The first and last note of each unbroken line along the tops of the words.
async function linesOverWords() {
  const [[staff], cells, [lyric]] = [await boxes(".staff"), await boxes(".cell"), await boxes(".lyric")];
  const { isInked } = await picture(staff);
  const noteAt = (x) => cells.findLastIndex((cell) => cell.left <= x) + 1;
  const lines = [];
  for (let x = cells[0].left, from; x < staff.right - 1; x++) {
    if (isInked(x, lyric.top + 1)) from ??= x;
    else if (from) {
      lines.push({ notes: [noteAt(from), noteAt(x - 1)], isDash: x - from < cells[0].width / 2 });
      from = undefined;
    }
  }
  return lines;
}

// Each thing that the sheet tells by its looks: where it's found, and how to take it away.
const distinctions = {
  "where a word begins": ["first", "it.classList.remove('first')"],
  "where a word ends": ["last", "it.classList.remove('last')"],
  "that a word is placed": ["inked", "it.classList.replace('inked', 'penciled')"],
  "that a draft is in tune": ["penciled", "it.classList.replace('penciled', 'wrong')"],
  "that a note is long": ["hollow", "it.classList.remove('hollow')"],
  "which note is sounding": ["cell", "it.classList.add('sounding')"],
  "where the cursor is": ["cell", "it.toggleAttribute('aria-current')"],
};

// A distinction shows if taking it away from any one note makes a plain change to the picture. The
// sheet is a still copy, with no text, since a letter that moves by a pixel tells nobody anything.
async function lostDistinctions() {
  await read(`window.still = document.querySelector(".staff").cloneNode(true);
    still.querySelector(".sounding")?.classList.remove("sounding");
    for (const text of still.querySelectorAll(".lyric > span")) text.remove()`);
  const reset = () => read(`document.querySelector(".staff").replaceWith(still.cloneNode(true))`);
  const lost = new Set();
  for (const [name, [kind, change]] of Object.entries(distinctions)) {
    // Notes 3 to 9 have a placed word, the cursor, a draft and a blank.
    for (let note = 3; note <= 9; note++) {
      await reset();
      const cell = `document.querySelectorAll(".cell")[${note - 1}]`;
      const target = `[${cell}, ...${cell}.querySelectorAll("*")].find((it) => it.matches(".${kind}"))`;
      if (!await read(`${target} !== undefined`)) continue;
      const box = (await boxes(".cell"))[note - 1];
      const before = await picture(box);
      await read(`((it) => ${change})(${target})`);
      const after = await picture(box);
      const changed = before.pixels.filter((it, at) => standApart(it, after.pixels[at])).length;
      if (changed < 20 * scale ** 2) lost.add(name);
    }
  }
  return [...lost];
}

async function open(scheme) {
  const features = { "forced-colors": "active", "prefers-color-scheme": scheme, "prefers-reduced-motion": "reduce" };
  await send("Emulation.setEmulatedMedia", {
    features: Object.entries(features).map(([name, value]) => ({ name, value })),
  });
  await visit("/?tune=1");
  await until(`document.activeElement?.id === "word" && !document.querySelector(".lyric")`);
  await type("few glad ");
  await type("defros");
  await until(`document.querySelector(".penciled") !== null`);
}

await send("Page.addScriptToEvaluateOnNewDocument", { source: "localStorage.clear(); localStorage.muted = true" });

for (const scheme of ["dark", "light"]) {
  await open(scheme);
  const lines = await linesOverWords();
  assert.deepEqual(lines.filter((it) => !it.isDash).map((it) => it.notes), [[1, 2], [3, 5]], scheme);
  const dashed = new Set(lines.filter((it) => it.isDash).flatMap((it) => it.notes));
  assert.deepEqual([...dashed], [6, 7, 8], scheme);
  assert.deepEqual(await faintShapes(".staff svg :not(.line)"), [], scheme);
  assert.deepEqual(await lostDistinctions(), [], scheme);
}

await close();
