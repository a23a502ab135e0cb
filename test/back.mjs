#!/usr/bin/env node
// Presses the browser's own Back in the built site. A page test's `back` can't stand in for that.
// Even in Chromium it lets a page stop a move and then make it, which often loses a real press.
import assert from "node:assert/strict";
import { spawn, spawnSync } from "node:child_process";
import { once } from "node:events";
import { mkdtempSync, readFileSync, writeFileSync } from "node:fs";
import { rm } from "node:fs/promises";
import { createServer } from "node:http";
import { tmpdir } from "node:os";
import { extname, join } from "node:path";
import { setTimeout as sleep } from "node:timers/promises";

const { CHROME, CHROME_PATH, SITE, SKIP_FILE, STET_NO_BROWSER_SANDBOX } = process.env;
const chromium = [CHROME, CHROME_PATH, "chromium", "chromium-browser", "google-chrome"]
  .find(name => name && spawnSync(name, ["--version"]).status === 0);
if (!chromium) {
  writeFileSync(SKIP_FILE, "Chromium wasn't found.");
  process.exit(0);
}

const types = { ".html": "text/html", ".js": "text/javascript", ".css": "text/css" };
const server = createServer((request, response) => {
  const path = new URL(request.url, "http://localhost").pathname.replace(/^\/$/, "/index.html");
  try {
    const body = readFileSync(join(SITE, path));
    response.writeHead(200, { "content-type": types[extname(path)] ?? "text/plain" }).end(body);
  } catch {
    response.writeHead(404).end();
  }
}).listen(0, "127.0.0.1").unref();

const profile = mkdtempSync(join(tmpdir(), "back-"));
const flags = ["--headless", "--remote-debugging-pipe", `--user-data-dir=${profile}`];
if (STET_NO_BROWSER_SANDBOX === "1") flags.push("--no-sandbox");
const browser = spawn(chromium, flags, {
  stdio: ["ignore", "ignore", "ignore", "pipe", "pipe"],
  timeout: 180_000,
});

// Chromium's debugging protocol is JSON, with a zero byte after each message.
const replies = new Map();
let received = "", questions = [];
browser.stdio[4].setEncoding("utf8").on("data", chunk => {
  const messages = (received + chunk).split("\0");
  received = messages.pop();
  for (const message of messages.map(text => JSON.parse(text))) {
    replies.get(message.id)?.(message);
    if (message.method === "Page.javascriptDialogOpening") {
      questions.push(message.params.message || message.params.type);
      send(message.sessionId, "Page.handleJavaScriptDialog", { accept: false });
    }
  }
});

async function send(sessionId, method, params = {}) {
  const id = replies.size + 1, reply = new Promise(resolve => replies.set(id, resolve));
  browser.stdio[3].write(`${JSON.stringify({ id, sessionId, method, params })}\0`);
  const { result, error } = await reply;
  if (error) throw new Error(`${method}: ${error.message}`);
  return result;
}

// Waits for `read` to give `expected`, so that a slow machine is given its time.
async function becomes(read, expected) {
  for (let tries = 0; tries < 100 && await read() !== expected; tries++) await sleep(100);
  assert.equal(await read(), expected);
}

// Opens a tab that has storage of its own. Its questions are all answered with a no.
async function openTab(query) {
  const { browserContextId } = await send(undefined, "Target.createBrowserContext");
  const { targetId } = await send(undefined, "Target.createTarget", {
    url: "about:blank", browserContextId, width: 1280, height: 900,
  });
  const { sessionId } = await send(undefined, "Target.attachToTarget", { targetId, flatten: true });
  const call = (method, params) => send(sessionId, method, params);
  const run = async expression =>
    (await call("Runtime.evaluate", { expression, returnByValue: true })).result.value;
  const text = selector => run(`document.querySelector(${JSON.stringify(selector)})?.textContent`);

  questions = [];
  await call("Page.enable");
  await call("Page.navigate", { url: `http://127.0.0.1:${server.address().port}/${query}` });
  await becomes(() => text(".tally strong"), "4 of 12");

  return {
    call,
    text,
    async click(label) {
      const point = await run(`{
        const target = [...document.querySelectorAll("a, button")]
          .find(it => it.textContent.trim() === ${JSON.stringify(label)});
        const box = target.getBoundingClientRect();
        ({ x: box.x + box.width / 2, y: box.y + box.height / 2 });
      }`);
      for (const type of ["mousePressed", "mouseReleased"]) {
        await call("Input.dispatchMouseEvent", { type, ...point, button: "left", clickCount: 1 });
      }
    },
    async go(steps) {
      const { entries, currentIndex } = await call("Page.getNavigationHistory");
      await call("Page.navigateToHistoryEntry", { entryId: entries[currentIndex + steps].id });
    },
    fillStorage: () => run(`
      for (let size = 1 << 22; size > 0; size >>= 1) {
        try { localStorage.setItem("filler " + size, "x".repeat(size)) } catch {}
      }
    `),
  };
}

const centered = tab => () => tab.text(".centerpiece h2");
const asked = () => questions.join();

// Marks Clockwork Ghost as found.
async function openWithChange(isFull) {
  const tab = await openTab("?item=42");
  if (isFull) await tab.fillStorage();
  await tab.click("Mark as found");
  await becomes(() => tab.text(".tally strong"), "8 of 12");
  const warning = isFull ? "Your changes couldn't be saved on this device." : undefined;
  await becomes(() => tab.text("[role=alert]"), warning);
  return tab;
}

async function backAfterFailedSave() {
  const tab = await openWithChange(true);
  for (const name of ["Tide Tables", "Pocket Pond", "Star Almanac", "Evensong"]) {
    await tab.click(name);
    await becomes(centered(tab), name);
  }

  for (const name of ["Star Almanac", "Pocket Pond", "Tide Tables", "Clockwork Ghost"]) {
    await sleep(2000);
    await tab.go(-1);
    await becomes(centered(tab), name);
  }

  assert.equal(await tab.text(".tally strong"), "8 of 12");
  assert.equal(asked(), "");
  await tab.call("Page.reload");
  await becomes(asked, "beforeunload");
}

// Whether or not saving works, every press moves one step, and only a half-filled form asks.
async function anyPresses(isFull) {
  const tab = await openWithChange(isFull);
  const trail = ["Clockwork Ghost", "Tide Tables", "Pocket Pond", "Star Almanac"];
  for (const name of trail.slice(1)) {
    await tab.click(name);
    await becomes(centered(tab), name);
  }

  // This has each run of three presses, of Back or Forward.
  let at = trail.length - 1;
  for (const step of [-1, -1, -1, 1, -1, 1, 1, 1, -1, -1]) {
    await tab.go(step);
    await becomes(centered(tab), trail[at += step]);
  }

  assert.equal(asked(), "");
  await tab.click("Add");
  await becomes(() => tab.text("#editor-title"), "Add an exhibit");
  await tab.call("Input.insertText", { text: "Sums" });
  await tab.go(-1);
  await becomes(asked, "Leave without saving this entry?");
  await becomes(centered(tab), trail[at]);
}

try {
  await backAfterFailedSave();
  await anyPresses(false);
  await anyPresses(true);
} finally {
  browser.kill();
  await once(browser, "close");
  server.close();

  // Chromium's helpers can go on writing there for a moment.
  await rm(profile, { recursive: true, force: true, maxRetries: 10, retryDelay: 200 });
}
