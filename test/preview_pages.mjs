#!/usr/bin/env node
// Page tests can't see page breaks, so this prints the preview alone to PDF, and counts its pages.
import assert from "node:assert/strict";
import { send, until, withSite } from "./support/browser.mjs";

function click(label) {
  const button = `[...document.querySelectorAll("button")].find(it => it.innerText.trim() === "${label}")`;
  return until(`(it => (it?.click(), !!it))(${button})`);
}

async function expectOnePage(pieces) {
  await until(`document.querySelectorAll(".preview .map .paper").length === ${pieces}`);
  for (const [name, width, height] of [["A4", 210, 297], ["Letter", 215.9, 279.4]]) {
    const { data } = await send("Page.printToPDF", { paperWidth: width / 25.4, paperHeight: height / 25.4 });
    const pages = Buffer.from(data, "base64").toString("latin1").match(/\/Type \/Page\b/g);
    assert.equal(pages.length, 1, `${pieces} pieces on ${name}`);
  }
}

await withSite(async () => {
  for (const label of ["Print", "Preview only", "Cancel"]) await click(label);
  await expectOnePage(1);
  for (const label of ["Layout", "Pair of strips"]) await click(label);
  await until(`document.querySelectorAll(".offer").length === 2`);
  await click("69 × 138 cm");
  await until(`document.querySelector(".preview small").textContent.includes("69 × 138 cm")`);
  await expectOnePage(3);
});
