// Drives one tab of Chromium, as a slow phone, through its debugging pipe.
import assert from "node:assert/strict";
import { spawn, spawnSync } from "node:child_process";
import { writeFileSync } from "node:fs";
import { setTimeout as sleep } from "node:timers/promises";
import { isDeepStrictEqual } from "node:util";
import { login, withServer } from "./built_server.mjs";

export const labeled = (label) => `[aria-label="${label}"]`;

const chromium = ["chromium", "chromium-browser", "google-chrome"].find(
  (name) => spawnSync(name, ["--version"]).status === 0,
);

// Returns a function that sends a command and gives its result. Each message ends in a zero byte.
function connect(browser, onEvent) {
  const waiting = [];
  let unread = "";
  browser.stdio[4].setEncoding("utf8").on("data", (text) => {
    const messages = (unread + text).split("\0");
    unread = messages.pop();
    for (const message of messages.map((it) => JSON.parse(it))) {
      if (message.id) waiting[message.id - 1](message);
      else onEvent(message);
    }
  });
  return (method, params, sessionId) =>
    new Promise((resolve, reject) => {
      const id = waiting.push(({ result, error }) => (error ? reject(error) : resolve(result)));
      browser.stdio[3].write(JSON.stringify({ id, method, params, sessionId }) + "\0");
    });
}

class Tab {
  constructor(send) {
    this.send = send;
  }

  // Calls `use` in the page, with the elements that match.
  async query(selector, use) {
    const expression = `(${use})([...document.querySelectorAll(${JSON.stringify(selector)})])`;
    return (await this.send("Runtime.evaluate", { expression, returnByValue: true })).result.value;
  }

  // A query fails while a page is being replaced, so that's tried again too.
  async waitFor(selector, use, expected) {
    for (const deadline = Date.now() + 60_000; Date.now() < deadline; await sleep(20)) {
      if (isDeepStrictEqual(await this.query(selector, use).catch(() => null), expected)) return;
    }
    assert.deepEqual({ [selector]: await this.query(selector, use) }, { [selector]: expected });
  }

  expectTexts(selector, texts) {
    return this.waitFor(selector, (all) => all.map((it) => it.textContent.trim()), texts);
  }

  expectCount(selector, count) {
    return this.waitFor(selector, (all) => all.length, count);
  }

  visit(path) {
    return this.send("Page.navigate", { url: process.env.URL + path });
  }

  async click(selector) {
    await this.expectCount(selector, 1);
    await this.query(selector, ([it]) => it.click());
  }

  async type(selector, text) {
    await this.expectCount(selector, 1);
    await this.query(selector, ([it]) => (it.focus(), it.select()));
    await this.send("Input.insertText", { text });
  }

  async choose(selector, value) {
    await this.expectCount(selector, 1);
    await this.query(`${selector} [value="${value}"]`, ([option]) => {
      option.selected = true;
      for (const type of ["input", "change"]) {
        option.parentNode.dispatchEvent(new Event(type, { bubbles: true }));
      }
    });
  }

  // Signs in as the coordinator, on the way to a screen.
  async signInAt(path) {
    await this.visit(path);
    await this.type("[name=email]", login.email);
    await this.type("[name=password]", login.password);
    await this.click("form .primary");
  }

  // A long list only draws the rows in sight, so this keeps scrolling until the one is there.
  scrollDownTo(selector) {
    return this.waitFor(selector, (all) => (scrollTo(0, document.body.scrollHeight), all.length), 1);
  }

  async expectFewDrawn(rows) {
    const drawn = await this.query(rows, (all) => all.length);
    assert.ok(drawn < 100, `${drawn} rows are drawn, and not just those in sight`);
  }

  // Times each step, and checks that it leaves the page no wider than the phone.
  async takeSteps(steps) {
    for (const [name, step] of Object.entries(steps)) {
      const start = performance.now();
      await step(this);
      console.log(`${name}: ${Math.round(performance.now() - start)} ms`);
      await this.waitFor("html", ([page]) => page.scrollWidth - page.clientWidth, 0);
    }
  }
}

// Fails if the page throws or logs an error.
async function withTab(work) {
  const flags = [
    "--headless",
    "--remote-debugging-pipe",
    "--user-data-dir=profile",
    "--disable-background-networking",
    "--disable-dev-shm-usage",
  ];
  if (process.env.STET_NO_BROWSER_SANDBOX === "1") flags.push("--no-sandbox");
  const stdio = ["ignore", "ignore", "ignore", "pipe", "pipe"];
  const browser = spawn(chromium, flags, { stdio, timeout: 500_000 });
  const ended = new Promise((resolve) => browser.on("close", resolve));
  const errors = [];
  const send = connect(browser, ({ method, params }) => {
    if (method === "Runtime.exceptionThrown" || params?.type === "error") errors.push(params);
  });
  try {
    const { targetId } = await send("Target.createTarget", { url: "about:blank" });
    const { sessionId } = await send("Target.attachToTarget", { targetId, flatten: true });
    const tab = new Tab((method, params) => send(method, params, sessionId));
    const phone = { width: 390, height: 800, deviceScaleFactor: 1, mobile: false };
    await tab.send("Runtime.enable");
    await tab.send("Emulation.setDeviceMetricsOverride", phone);
    await tab.send("Emulation.setCPUThrottlingRate", { rate: 4 });
    await work(tab);
    assert.deepEqual(errors, []);
  } finally {
    browser.kill();
    await ended;
  }
}

// Starts the built server, fills it by `setUp`, and takes the steps in one tab. The script is
// skipped if there's no Chromium.
export async function workScreens(setUp, steps) {
  if (!chromium) return writeFileSync(process.env.SKIP_FILE, "Chromium isn't on the PATH.");
  await withServer(async () => {
    await setUp();
    await withTab((tab) => tab.takeSteps(steps));
  });
}
