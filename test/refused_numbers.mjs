#!/usr/bin/env node
// Page tests don't run the built site, so this types refused numbers into that, in Chromium.
// `stet release --scripts` runs it on the release itself.
import { send, until, withSite } from "./support/browser.mjs";

const field = title => `document.querySelector("[aria-label='${title}']")`;

async function enter(title, typed) {
  await until(`${field(title)}.focus(), ${field(title)}.select(), true`);
  await send("Input.insertText", { text: typed });
  await send("Input.dispatchKeyEvent", { type: "keyDown", key: "Enter", text: "\r", windowsVirtualKeyCode: 13 });
}

await withSite(async () => {
  await until(`document.querySelectorAll("[role=tab]")[2].click(), !!document.querySelector(".stock")`);
  await enter("Largest size", "150");
  for (const [title, typed, range, kept] of [
    ["Smallest size", "2", "3 to 200 mm", "10"],
    ["Largest size", "1001", "3 to 1000 mm", "150"],
    ["Largest size", "150.5", "3 to 1000 mm", "150"],
    ["Top", "501", "0 to 500 mm", "50"],
    ["Name, square", "200", "5 to 150 mm", "25"],
  ]) {
    await enter(title, typed);
    await until(`document.body.innerText.includes("${range}") && ${field(title)}.value === "${kept}"`);
    await until(`document.body.innerText.includes("under 10 mm or over 150 mm")`);
    await enter(title, ` ${kept}`);
    await until(`!document.body.innerText.includes("${range}")`);
  }
});
