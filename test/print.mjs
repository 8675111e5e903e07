#!/usr/bin/env node
// Prints the built page to PDF, and measures what's on each piece of paper. A page test can't do
// that, since it applies the print styles but doesn't split the page into sheets.
import assert from "node:assert/strict";
import { withTab } from "./support/chromium.mjs";
import { pagesOf } from "./support/pdf.mjs";
import { largest, openWorkshop, sheetsOnScreen } from "./support/workshop.mjs";

const a4 = { name: "A4", short: 210, long: 297 };
const letter = { name: "Letter", short: 215.9, long: 279.4 };
const legal = { name: "Legal", short: 215.9, long: 355.6 };
const a3 = { name: "A3", short: 297, long: 420 };
const tabloid = { name: "Tabloid", short: 279.4, long: 431.8 };

// A saved PDF may be taken to either of the large papers.
const eitherLarge = { name: "the part that A3 and Tabloid share", short: tabloid.short, long: a3.long };

// Two small sheets would fit on this, so only a page break keeps them apart.
const a2 = { name: "A2", short: 420, long: 594 };

const margin = 10;
const tabGrey = "#d3d7dc";
const wideTug = "/?shape=50-100-45-85-5-70-3-85-25-50";
const cutter = "/?shape=30-40-70-35-65-40-15-20-55-100";

// Chromium rounds a page and its margins to whole pixels, of about a quarter of a millimeter.
const pageRounding = 0.5;

const isNear = (a, b, slack) => Math.abs(a - b) <= slack;
const hasSize = (shape, width, height, slack = 0.1) =>
  isNear(shape.width, width, slack) && isNear(shape.height, height, slack);

function isInsideMargins(shape, page) {
  const gaps = [shape.x, shape.y, page.width - shape.x - shape.width, page.height - shape.y - shape.height];
  return gaps.every((gap) => gap >= margin - pageRounding);
}

function checkPaper(page, paper) {
  assert(
    hasSize(page, paper.long, paper.short, pageRounding),
    `a page is ${page.width} by ${page.height} mm, which isn't ${paper.name} on its side`,
  );
}

function checkSheet(page, sheet) {
  const rulers = page.shapes.filter((shape) => !shape.fill && hasSize(shape, 50, 2, 0.05));
  assert.equal(rulers.length, 1, "a page should have one ruler, 50 mm long");
  assert(isInsideMargins(rulers[0], page), "the ruler is cut off");

  const pieces = page.shapes.filter((shape) => shape.fill === sheet.fill);
  assert.equal(pieces.length, sheet.pieces.length, "a page should have just its own sheet's pieces");
  for (const [index, { width, height }] of sheet.pieces.entries()) {
    assert(hasSize(pieces[index], width, height), `piece ${index + 1} isn't at its true size`);
    assert(isInsideMargins(pieces[index], page), `piece ${index + 1} is cut off`);
  }

  const tabs = page.shapes.filter((shape) => shape.fill === tabGrey);
  assert.equal(tabs.length, sheet.tabCount, "a page should have each of its sheet's tabs");
  assert(tabs.every((tab) => tab.width >= 8 && tab.height >= 5), "a tab is too small");
}

// `loaded` is the printer's usual paper, `printed` is what should come out, and `promised` has the
// papers that the bill of materials names. `chosen` is the address's choice of sheets, if it has one.
async function checkTemplates(tab, { boat = wideTug, cm, card, chosen, loaded, printed, promised, toPrinter }) {
  console.log(`Templates for ${cm} cm in ${card / 10} mm card, with ${loaded.name} loaded`);
  await openWorkshop(tab, `${boat}&cm=${cm}&card=${card}${chosen ? `&sheets=${chosen}` : ""}`);

  const bill = await tab.run(() => document.querySelector(".bill").textContent);
  const sheets = await tab.run(sheetsOnScreen);
  if (cm === 15) assert(sheets[0].tabCount > 0, "the smallest model's keel should have a tab");
  const [steps, ...pages] = pagesOf(await tab.print(loaded, { toPrinter }));
  checkPaper(steps, printed);
  await checkSteps(tab, steps, "Marigold");
  assert.equal(pages.length, sheets.length, "there should be one page for each sheet");
  assert(bill.endsWith(` ${pages.length} sheets of ${promised.map((paper) => paper.name).join(" or ")}.`), bill);
  for (const [index, sheet] of sheets.entries()) {
    checkPaper(pages[index], printed);
    checkSheet(pages[index], sheet);
    for (const { name, short, long } of promised) {
      assert(sheet.width + 2 * margin <= long && sheet.height + 2 * margin <= short, `too large for ${name}`);
    }
  }
}

// A PDF has no spaces where lines break, so text is compared without any.
const squeezed = (text) => text.replace(/\s/g, "");

async function checkSteps(tab, page, name) {
  const steps = await tab.run(() => [...document.querySelectorAll(".bench li")].map((step) => step.textContent));
  const words = [name, "To build her", ...steps.map((step, index) => `${index + 1}. ${step}`)].join(" ");
  assert.equal(squeezed(page.text()), squeezed(words), "the first page should have just her name and her steps");
}

async function checkPages(tab, { address, name = "Marigold", paper, sheets }) {
  console.log(`The steps and ${sheets} sheets of ${address}, on ${paper.name}`);
  await openWorkshop(tab, address);
  const pages = pagesOf(await tab.print(paper));
  assert.equal(pages.length, 1 + sheets, "there should be a page of steps, and one for each sheet");
  await checkSteps(tab, pages[0], name);
  for (const [index, page] of pages.entries()) {
    checkPaper(page, paper);
    if (index > 0) assert(page.text().startsWith(`${name}, sheet ${index} of ${sheets}`), page.text());
  }
}

async function checkPlan(tab, paper) {
  console.log(`The plan, with ${paper.name} loaded`);
  const pages = pagesOf(await tab.print(paper));
  assert.equal(pages.length, 1, "the plan should take one page");
  checkPaper(pages[0], paper);

  const frame = pages[0].shapes.find((shape) => isNear(shape.width / shape.height, 1.5, 0.001));
  const room = Math.min(paper.long - 2 * margin, 1.5 * (paper.short - 2 * margin));
  assert(frame.width > 0.98 * room, "the plan should fill its page");
  assert(isInsideMargins(frame, pages[0]), "the frame is cut off");
}

// This runs in the page. The wall is the only part of it that's printed.
function focusOnWall() {
  return document.querySelector(".wall :focus")?.cloneNode().outerHTML;
}

async function checkFocusIsNotPrinted(tab, { position, drawing }) {
  console.log(`Tab ${position + 1}, with the focus at each of its stops`);
  await tab.visit(wideTug);
  await tab.waitFor(".sheet");
  await tab.run((index) => document.querySelectorAll("[role=tab]")[index].click(), position);
  await tab.waitFor(drawing);

  const countShapes = async () => pagesOf(await tab.print(a4)).map((page) => page.shapes.length);
  const unfocused = await countShapes();
  await tab.run(() => document.querySelector("[role=tab][aria-selected=true]").focus());
  let stops = 0;
  for (let focused; (focused = await tab.run(focusOnWall)); stops++) {
    assert.deepEqual(await countShapes(), unfocused, `the focus shows on paper at ${focused}`);
    await tab.pressTab();
  }

  assert(stops >= 6, "the focus should pass the tab, three buttons, the panel and its picture");
}

await withTab(process.env.SITE, async (tab) => {
  const [small, large] = [[a4, letter], [a3, tabloid]];
  for (const paper of small) await checkPages(tab, { address: "/", paper, sheets: 3 });
  await checkPages(tab, { address: "/?cm=60&card=40&sheets=small", paper: a4, sheets: 31 });
  await checkPages(tab, { address: "/?cm=60&card=40&sheets=large", paper: eitherLarge, sheets: 17 });
  await checkPages(tab, { address: "/?kg=60000", paper: a4, sheets: 3 });

  const boats = "🚤".repeat(24);
  await checkPages(tab, { address: `/?name=${boats}`, name: boats, paper: letter, sheets: 3 });

  for (const job of [
    { cm: 24, card: 30, loaded: a4, printed: a4, promised: small },
    { cm: 24, card: 10, loaded: letter, printed: letter, promised: small },
    { cm: 15, card: 30, loaded: a2, printed: a2, promised: small },
    { cm: 25, card: 30, loaded: a4, printed: eitherLarge, promised: large },
    { cm: 38, card: 10, loaded: letter, printed: eitherLarge, promised: large },
    { boat: largest, cm: 80, card: 20, chosen: "small", loaded: a4, printed: a4, promised: small },
    { cm: 24, card: 30, chosen: "large", loaded: a4, printed: eitherLarge, promised: large },
  ]) {
    await checkTemplates(tab, job);
  }

  // A model of up to 38 cm is at its true size on each paper that its bill of materials names.
  for (let cm = 15; cm <= 38; cm++) {
    const promised = cm <= 24 ? small : large;
    for (const paper of promised) {
      await checkTemplates(tab, { cm, card: 30, loaded: paper, printed: paper, promised, toPrinter: true });
    }
  }

  // So is a model in parts, and one on a paper that was chosen for it.
  for (const job of [
    { boat: cutter, cm: 60, card: 40, chosen: "small", promised: small },
    { cm: 80, card: 60, promised: large },
    { cm: 20, card: 30, chosen: "large", promised: large },
  ]) {
    for (const paper of job.promised) {
      await checkTemplates(tab, { ...job, loaded: paper, printed: paper, toPrinter: true });
    }
  }

  await tab.visit(`${wideTug}&cm=38`);
  await tab.waitFor(".sheet");
  for (const paper of [a4, letter, legal, a3, tabloid]) await checkPlan(tab, paper);

  await checkFocusIsNotPrinted(tab, { position: 0, drawing: ".sheet" });
  await checkFocusIsNotPrinted(tab, { position: 1, drawing: ".template-sheet" });
});
