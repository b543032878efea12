#!/usr/bin/env node
// Page tests can't see what colour a shape is drawn in, so this asks Chromium.
import { click, send, until, withSite } from "./support/browser.mjs";

const indigo = "rgb(30, 42, 75)", white = "rgb(255, 255, 255)";

function expectPapers(picture, count, colour) {
  const fills = `[...document.querySelectorAll("${picture} .paper")].map(it => getComputedStyle(it).fill)`;
  return until(`${fills}.join() === "${Array(count).fill(colour).join()}"`);
}

await withSite(async () => {
  for (const label of ["Layout", "Pair of strips", "Indigo"]) await click(label);
  await expectPapers(".stage", 3, indigo);

  await send("Emulation.setEmulatedMedia", { media: "print" });
  await expectPapers(".preview .scroll", 3, indigo);
  await expectPapers(".preview .map", 3, white);
  await expectPapers(".sheet", 14, white);
});
