// Opens the page at an address, and goes to the tab for the cardboard model.
export async function openWorkshop(tab, address) {
  await tab.visit(address);
  await tab.waitFor(".sheet");
  await tab.run(() => document.querySelectorAll("[role=tab]")[1].click());
  await tab.waitFor(".template-sheet");
}
