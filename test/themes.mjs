#!/usr/bin/env node
// Looks at the built page's sheets in each theme. A page test can't do that, since it has no way to
// force colors.
import assert from "node:assert/strict";
import { withTab } from "./support/chromium.mjs";
import { pagesOf } from "./support/pdf.mjs";
import { openWorkshop } from "./support/workshop.mjs";

const ordinary = { scheme: "light", forced: false };
const otherThemes = [
  { scheme: "dark", forced: false },
  { scheme: "light", forced: true },
  { scheme: "dark", forced: true },
];

// This runs in the page.
function paperColors() {
  return [...document.querySelectorAll(".paper")].map((paper) => getComputedStyle(paper).backgroundColor);
}

// This runs in the page. A sheet's place and its shadow both change how its lines are smoothed, so
// this holds it in the corner, with no shadow.
function pinSheet(index) {
  const pinned = "position: fixed; top: 0; left: 0; width: 600px; z-index: 9; box-shadow: none";
  document.querySelectorAll(".paper").forEach((paper, at) => {
    paper.style.cssText = at === index ? pinned : "";
  });
}

// Whatever is on a sheet, it has the very same pixels on the screen and in the download, and the
// same shapes and fills on paper.
async function looksOf(tab, theme) {
  await tab.setTheme(theme);
  await openWorkshop(tab, "/");
  const printed = pagesOf(await tab.print({ short: 210, long: 297 })).map((page) => page.shapes);
  const looks = { "the printout": JSON.stringify(printed) };
  for (const index of [0, 1, 2]) {
    await tab.run(pinSheet, index);
    looks[`sheet ${index + 1}`] = await tab.screenshot(600, 430);
  }

  await tab.visit(await tab.download(".take-away .primary"));
  await tab.waitFor(":root > g > .template-sheet");
  looks["the download"] = await tab.screenshot(975, 4 * 710);
  return looks;
}

await withTab(process.env.SITE, async (tab) => {
  const usual = await looksOf(tab, ordinary);
  for (const theme of otherThemes) {
    const name = `the ${theme.scheme} theme${theme.forced ? " with forced colors" : ""}`;
    console.log(`The sheets in ${name}`);
    const looks = await looksOf(tab, theme);
    const changed = Object.keys(usual).filter((what) => looks[what] !== usual[what]);
    assert.deepEqual(changed, [], `${changed.join(", ")} shouldn't change in ${name}`);
  }

  await tab.setTheme({ scheme: "dark", forced: true });
  await openWorkshop(tab, "/");
  assert.deepEqual(await tab.run(paperColors), Array(3).fill("rgb(255, 255, 255)"), "each sheet should be white");
});
