// Serves the built site, and opens a blank tab in Chromium for a script to drive.
import assert from "node:assert/strict";
import { spawn } from "node:child_process";
import fs from "node:fs";
import http from "node:http";
import os from "node:os";
import path from "node:path";
import { setTimeout as sleep } from "node:timers/promises";

// Files to serve beside the site's own, by path.
export const extras = {};

const types = { ".html": "text/html", ".js": "text/javascript", ".svg": "image/svg+xml" };
const server = http.createServer((request, response) => {
  const name = request.url.split("?")[0].replace(/^\/$/, "/index.html");
  response.setHeader("content-type", types[path.extname(name)] ?? "text/css");
  if (name in extras) return response.end(extras[name]);
  fs.readFile(path.join(process.env.SITE, name), (error, body) =>
    response.writeHead(error ? 404 : 200).end(body));
});
await new Promise((resolve) => server.listen(0, "127.0.0.1", resolve));

// Chromium can't make its sandbox as root, and it's shown only this site.
const profile = fs.mkdtempSync(path.join(os.tmpdir(), "chromium-"));
const flags = ["--headless", "--remote-debugging-pipe", "--window-size=1400,1000"];
if (process.getuid?.() === 0) flags.push("--no-sandbox");
const chromium = spawn(
  process.env.CHROME ?? process.env.CHROME_PATH ?? "chromium",
  [...flags, `--user-data-dir=${profile}`],
  { stdio: ["ignore", "ignore", "ignore", "pipe", "pipe"] },
);
process.on("exit", () => chromium.kill());
setTimeout(() => assert.fail("it took over four minutes"), 240_000).unref();

const waiting = [];
let unread = "";
chromium.stdio[4].setEncoding("utf8").on("data", (text) => {
  const messages = (unread + text).split("\0");
  unread = messages.pop();
  for (const message of messages.map((it) => JSON.parse(it))) waiting[message.id]?.(message);
});

let sessionId;
export async function send(method, params) {
  const reply = await new Promise((resolve) => {
    const id = waiting.push(resolve) - 1;
    chromium.stdio[3].write(`${JSON.stringify({ id, method, params, sessionId })}\0`);
  });
  assert.ifError(reply.error ?? reply.result.exceptionDetails);
  return reply.result;
}

export async function read(expression) {
  return (await send("Runtime.evaluate", { expression, returnByValue: true })).result.value;
}

export async function until(expression) {
  for (let tries = 0; tries < 1200; tries++) {
    const value = await read(expression);
    if (value) return value;
    await sleep(50);
  }
  assert.fail(`this never came true: ${expression}`);
}

const control = (label) => `[...document.querySelectorAll("button, summary")]
  .find((it) => (it.ariaLabel ?? it.textContent) === "${label}")`;

// Presses a control from inside the page, so it needn't be in sight. There's no pointer.
export const press = (label) => until(`((it) => { it?.click(); return it !== undefined })(${control(label)})`);

// Clicks a control with the mouse.
export async function click(label) {
  const { x, y, width, height } = await until(`${control(label)}?.getBoundingClientRect().toJSON()`);
  const mouse = { x: x + width / 2, y: y + height / 2, button: "left", clickCount: 1 };
  for (const type of ["mousePressed", "mouseReleased"]) {
    await send("Input.dispatchMouseEvent", { type, ...mouse });
  }
}

export const type = (text) => send("Input.insertText", { text });

export const visit = (address) =>
  send("Page.navigate", { url: `http://127.0.0.1:${server.address().port}${address}` });

export async function close() {
  sessionId = undefined;
  send("Browser.close");
  await new Promise((resolve) => chromium.on("close", resolve));
  fs.rmSync(profile, { recursive: true, force: true, maxRetries: 5 });
  server.close();
}

const { targetId } = await send("Target.createTarget", { url: "about:blank" });
({ sessionId } = await send("Target.attachToTarget", { targetId, flatten: true }));
await send("Page.enable");
