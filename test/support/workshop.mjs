export const largest = "/?shape=100-100-100-100-100-100-100-100-100-100";

// Opens the page at an address, and goes to the tab for the cardboard model.
export async function openWorkshop(tab, address) {
  await tab.visit(address);
  await tab.waitFor(".sheet");
  await tab.run(() => document.querySelectorAll("[role=tab]")[1].click());
  await tab.waitFor(".template-sheet");
}

// This runs in the page. A unit of these drawings is meant to be a millimeter.
export function sheetsOnScreen() {
  const sizeOf = ({ width, height }) => ({ width, height });
  return [...document.querySelectorAll(".template-sheet")].map((sheet) => ({
    ...sizeOf(sheet.viewBox.baseVal),
    fill: sheet.querySelector(".piece").getAttribute("fill"),
    pieces: [...sheet.querySelectorAll(".piece")].map((piece) => sizeOf(piece.getBBox())),
    tabCount: sheet.querySelectorAll(".number-tab").length,
  }));
}
