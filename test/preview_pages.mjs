#!/usr/bin/env node
// Page tests can't see page breaks, so this prints the preview alone to PDF, and counts its pages.
import { click, expectPages, until, withSite } from "./support/browser.mjs";

async function expectOnePage(pieces) {
  await until(`document.querySelectorAll(".preview .map .paper").length === ${pieces}`);
  await expectPages(1, `The preview of ${pieces} pieces`);
}

await withSite(async () => {
  for (const label of ["Print", "Preview only", "Cancel"]) await click(label);
  await expectOnePage(1);
  for (const label of ["Layout", "Pair of strips"]) await click(label);
  await until(`document.querySelectorAll(".offer").length === 2`);
  await click("69 × 138 cm");
  await until(`document.querySelector(".preview small").textContent.includes("69 × 138 cm")`);
  await expectOnePage(3);
});
