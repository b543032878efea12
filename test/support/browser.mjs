// Serves the built site, and drives Chromium for the scripts in the folder above.
import assert from "node:assert/strict";
import { spawn } from "node:child_process";
import { once } from "node:events";
import fs from "node:fs";
import http from "node:http";
import os from "node:os";
import path from "node:path";
import { setTimeout as sleep } from "node:timers/promises";

const types = { ".html": "text/html", ".js": "text/javascript", ".css": "text/css", ".wasm": "application/wasm" };
const server = http.createServer((request, response) => {
  const file = path.join(process.env.SITE, request.url === "/" ? "index.html" : request.url);
  fs.readFile(file, (error, body) => {
    response.writeHead(error ? 404 : 200, { "content-type": types[path.extname(file)] ?? "text/plain" });
    response.end(body);
  });
});
await once(server.listen(0, "127.0.0.1"), "listening");

const profile = fs.mkdtempSync(path.join(os.tmpdir(), "scroll-"));
const browser = spawn(
  process.env.CHROME_PATH ?? "chromium",
  ["--headless", "--no-sandbox", "--remote-debugging-pipe", `--user-data-dir=${profile}`],
  { stdio: ["ignore", "ignore", "ignore", "pipe", "pipe"], timeout: 120_000 },
);

const waiting = [];
let unread = "", sessionId;
browser.stdio[4].setEncoding("utf8").on("data", text => {
  const messages = (unread + text).split("\0");
  unread = messages.pop();
  for (const message of messages.map(it => JSON.parse(it))) waiting[message.id]?.(message.result);
});

export function send(method, params) {
  return new Promise(resolve => {
    const id = waiting.push(resolve) - 1;
    browser.stdio[3].write(JSON.stringify({ id, method, params, sessionId }) + "\0");
  });
}

export async function until(expression) {
  for (let tries = 0; tries < 300; tries++) {
    if ((await send("Runtime.evaluate", { expression }))?.result.value === true) return;
    await sleep(100);
  }
  assert.fail(`never true: ${expression}`);
}

export function click(label) {
  const button = `[...document.querySelectorAll("button")].find(it => it.innerText.trim() === "${label}")`;
  return until(`(it => (it?.click(), !!it))(${button})`);
}

// Prints to PDF on both sizes of printer's paper. `what` names the printout if the count is wrong.
export async function expectPages(count, what) {
  for (const [name, width, height] of [["A4", 210, 297], ["Letter", 215.9, 279.4]]) {
    const { data } = await send("Page.printToPDF", { paperWidth: width / 25.4, paperHeight: height / 25.4 });
    const pages = Buffer.from(data, "base64").toString("latin1").match(/\/Type \/Page\b/g);
    assert.equal(pages.length, count, `${what} took ${pages.length} pages of ${name}`);
  }
}

// Runs `steps` with the site open, and then stops the browser and the server.
export async function withSite(steps) {
  try {
    const { targetId } = await send("Target.createTarget", { url: `http://127.0.0.1:${server.address().port}/` });
    ({ sessionId } = await send("Target.attachToTarget", { targetId, flatten: true }));
    await steps();
  } finally {
    sessionId = undefined;
    send("Browser.close");
    await once(browser, "close");
    server.close();
    fs.rmSync(profile, { recursive: true, force: true, maxRetries: 5 });
  }
}
