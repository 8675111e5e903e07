#!/usr/bin/env node
// Presses Copy link on the built page, in a browser that refuses to write to the clipboard. A page
// test has no way to refuse that.
import assert from "node:assert/strict";
import { withTab } from "./support/chromium.mjs";

// This runs in the page.
function pressCopyLink() {
  [...document.querySelectorAll("button")].find((button) => button.textContent === "Copy link").click();
}

await withTab(process.env.SITE, async (tab) => {
  await tab.refuseClipboard();
  await tab.visit("/");
  await tab.waitFor(".sheet");
  await tab.run(pressCopyLink);
  await tab.waitFor(".toast");

  // The cross is the button that dismisses it.
  const lines = await tab.run(() => document.querySelector(".toast").innerText.split("\n"));
  assert.deepEqual(lines, ["This browser wouldn't copy it. The link is in your address bar.", "×"]);
});
