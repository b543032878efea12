#!/usr/bin/env node
// Page tests can't see page breaks, so this prints the sample to PDF while a notice shows.
import { expectPages, send, until, withSite } from "./support/browser.mjs";

async function expectSevenPages(notice) {
  await until(`document.body.innerText.includes("${notice}")`);
  await expectPages(7, `The printout with "${notice}" showing`);
}

await withSite(async () => {
  await until(`!!document.querySelector(".row-link")`);
  await until(`Storage.prototype.setItem = () => { throw new DOMException("", "QuotaExceededError") }, true`);
  await until(`document.querySelector(".row-link[aria-current]").click(), true`);
  await expectSevenPages("Your changes couldn");

  await send("Page.reload");
  await until(`Storage.prototype.setItem.toString().includes("native code")`);
  await until(`localStorage.setItem("scroll", '{"smallest":15,"larg'), true`);
  await send("Page.reload");
  await expectSevenPages("Your saved work couldn");
});
