#!/usr/bin/env node
// Enters names on the built page through an input method, as Japanese is typed and as many phones
// type everything, and undoes them. A page test can do neither.
import assert from "node:assert/strict";
import { withTab } from "./support/chromium.mjs";

// This runs in the page. `caret` counts UTF-16 units.
function putCaret(caret) {
  const field = document.getElementById("name");
  field.focus();
  field.setSelectionRange(caret, caret);
}

// This runs in the page.
function nameInFieldAndPlan() {
  return [document.getElementById("name").value, document.querySelector(".boat-name").textContent];
}

async function checkEntry(tab, { before, after, committed }) {
  await tab.visit(`/?name=${before}${after}`);
  await tab.waitFor(".sheet");
  await tab.run(putCaret, before.length);
  for (const draft of ["ふ", "ふね", "ふねだ"]) await tab.compose(draft);
  await tab.commit(committed);

  const fitting = [...committed].slice(0, 24 - [...before, ...after].length).join("");
  const [old, name] = [before + after, before + fitting + after];
  assert.deepEqual(await tab.run(nameInFieldAndPlan), [name, name], `entering ${committed} in ${old}`);
  await tab.undo();
  assert.deepEqual(await tab.run(nameInFieldAndPlan), [old, old], `undoing ${committed} in ${old}`);
}

await withTab(process.env.SITE, async (tab) => {
  for (const sign of ["x", "🚤"]) {
    for (const length of [24, 23, 22, 20]) {
      const most = sign.repeat(length - 1);
      for (const committed of ["船だよ", "🚤船🚤"]) {
        await checkEntry(tab, { before: most, after: "Z", committed });
        await checkEntry(tab, { before: `${most}Z`, after: "", committed });
      }
    }
  }
});
