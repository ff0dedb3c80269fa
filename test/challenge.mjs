#!/usr/bin/env node
// Challenges a friend from the built site, in a browser that refuses to copy. A page test's
// clipboard can't be made to refuse.
import assert from "node:assert/strict";
import { click, close, read, send, type, until, visit } from "./support/chromium.mjs";

await send("Page.addScriptToEvaluateOnNewDocument", {
  source: `localStorage.muted = true;
    navigator.clipboard.write = navigator.clipboard.writeText =
      () => Promise.reject(new DOMException("", "NotAllowedError"));
    document.execCommand = () => false`,
});
await visit("/?tune=1");
await until(`document.activeElement?.id === "word"`);
await type("lifeguard defrosted bacon bullfrog ");
await click("Challenge a friend");

// The cross is the button that dismisses the notice.
assert.equal(
  await until(`document.querySelector(".toast")?.textContent`),
  `This browser wouldn’t copy it. The link is ${await read("origin")}/?tune=1&length=single×`,
);
await close();
