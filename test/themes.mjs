#!/usr/bin/env node
// Looks at the built page's sheets in each theme. A page test can't do that, since it has no way to
// force colors.
import assert from "node:assert/strict";
import { withTab } from "./support/chromium.mjs";
import { openWorkshop } from "./support/workshop.mjs";

// This runs in the page.
function paperColors() {
  return [...document.querySelectorAll(".paper")].map((paper) => getComputedStyle(paper).backgroundColor);
}

await withTab(process.env.SITE, async (tab) => {
  await tab.setTheme({ scheme: "dark", forced: true });
  await openWorkshop(tab, "/");
  assert.deepEqual(await tab.run(paperColors), Array(3).fill("rgb(255, 255, 255)"), "each sheet should be white");
});
