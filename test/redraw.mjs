#!/usr/bin/env node
// Times how long the built page takes to redraw its largest model. A page test can't do that, since
// its clock is simulated.
import assert from "node:assert/strict";
import { withTab } from "./support/chromium.mjs";
import { largest, openWorkshop, sheetsOnScreen } from "./support/workshop.mjs";

// This runs in the page. The second frame starts once the first has been painted.
function slideAndTime(width) {
  delete document.body.dataset.redrawMs;
  const [slider, start] = [document.getElementById("dial-width"), performance.now()];
  slider.value = width;
  slider.dispatchEvent(new Event("input", { bubbles: true }));
  requestAnimationFrame(() => requestAnimationFrame(() => (document.body.dataset.redrawMs = performance.now() - start)));
}

// This goes by the quickest of several slides, since other tests may be keeping the machine busy.
await withTab(process.env.SITE, async (tab) => {
  await openWorkshop(tab, `${largest}&cm=80&card=20&sheets=small`);
  const times = [];
  for (let width = 99; width >= 90; width--) {
    const before = await tab.run(sheetsOnScreen);
    await tab.run(slideAndTime, width);
    await tab.waitFor("[data-redraw-ms]");
    times.push(Math.round(await tab.run(() => document.body.dataset.redrawMs)));
    assert.notDeepEqual(await tab.run(sheetsOnScreen), before, "the sheets should follow the slider");
  }

  console.log(`The largest model redrew in ${times.join(", ")} ms`);
  assert(Math.min(...times) < 1000, "the largest model should redraw within a second");
});
