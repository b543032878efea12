#!/usr/bin/env node
// Page tests can't see page breaks, so this prints the sample to PDF while a notice shows.
import assert from "node:assert/strict";
import { send, until, withSite } from "./support/browser.mjs";

async function expectSevenPages(notice) {
  await until(`document.body.innerText.includes("${notice}")`);
  for (const [name, width, height] of [["A4", 210, 297], ["Letter", 215.9, 279.4]]) {
    const { data } = await send("Page.printToPDF", { paperWidth: width / 25.4, paperHeight: height / 25.4 });
    const pages = Buffer.from(data, "base64").toString("latin1").match(/\/Type \/Page\b/g);
    assert.equal(pages.length, 7, `${pages.length} pages of ${name}, while "${notice}" shows`);
  }
}

await withSite(async () => {
  await until(`!!document.querySelector(".row-link")`);
  await until(`Storage.prototype.setItem = () => { throw new DOMException("", "QuotaExceededError") }, true`);
  await until(`document.querySelector(".row-link[aria-current]").click(), true`);
  await expectSevenPages("Your changes couldn");

  await send("Page.reload");
  await until(`Storage.prototype.setItem.toString().includes("native code")`);
  await until(`localStorage.setItem("scroll", '{"smallest":15,"larg'), true`);
  await send("Page.reload");
  await expectSevenPages("Your saved work couldn");
});
