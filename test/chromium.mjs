// Plays the built site in Chromium, for the scripts here. They need what a page test can't give,
// such as a graphics process to crash. To run one by itself, `stet build` and set SITE=site/tmp/site.
import { spawn } from "node:child_process";
import { once } from "node:events";
import { mkdtempSync, readFileSync, rmSync } from "node:fs";
import { createServer } from "node:http";
import { tmpdir } from "node:os";
import { extname, join } from "node:path";
import { setTimeout as sleep } from "node:timers/promises";
import { inflateSync } from "node:zlib";

const types = { ".html": "text/html", ".js": "text/javascript", ".css": "text/css" };

// Runs the tests side by side, each in a tab that `prepare` has set up, and reports those that fail.
// `setting` tells a report from that of the same test in another run.
export function runTests(tests, { prepare, flags = [], setting = "" }) {
  return Promise.all(tests.map(async (test) => {
    try {
      await withTab(flags, async (tab) => {
        await prepare(tab);
        await test(tab);
      });
    } catch (error) {
      console.error(`${test.name} failed${setting && ` ${setting}`}:`, error.message);
      process.exitCode = 1;
    }
  }));
}

// Gives `play` a tab in a browser of its own, and clears everything away afterward.
async function withTab(flags, play) {
  const server = createServer(serve).listen(0, "127.0.0.1");
  await once(server, "listening");
  const profile = mkdtempSync(join(tmpdir(), "magpie-"));
  const chromium = spawn(
    process.env.CHROME_PATH ?? "chromium",
    [
      "--headless", "--remote-debugging-pipe", `--user-data-dir=${profile}`,
      "--disable-background-networking", "--disable-dev-shm-usage", ...flags,
      ...(process.env.STET_NO_BROWSER_SANDBOX ? ["--no-sandbox"] : []),
    ],
    { stdio: ["ignore", "ignore", "ignore", "pipe", "pipe"] },
  );
  const exited = once(chromium, "exit");
  const browser = connect(chromium);
  try {
    const { targetId } = await browser("Target.createTarget", { url: "about:blank" });
    const { sessionId } = await browser("Target.attachToTarget", { targetId, flatten: true });
    const send = (method, params) => browser(method, params, sessionId);
    const tab = new Tab(browser, send, `http://127.0.0.1:${server.address().port}`);
    await send("Page.enable");
    await tab.runOnEveryPage(holdFrames);
    await play(tab);
  } finally {
    browser("Browser.close");
    await exited;
    server.close();
    rmSync(profile, { recursive: true, force: true, maxRetries: 10 });
  }
}

function serve(request, response) {
  const path = new URL(request.url, "http://site").pathname.replace(/\/$/, "/index.html");
  try {
    const body = readFileSync(join(process.env.SITE, path));
    response.writeHead(200, { "content-type": types[extname(path)] ?? "text/plain" }).end(body);
  } catch {
    response.writeHead(404).end();
  }
}

// Returns a function that makes a DevTools call.
function connect(chromium) {
  const calls = [];
  let unread = "";
  chromium.stdio[4].setEncoding("utf8").on("data", (text) => {
    const messages = (unread + text).split("\0");
    unread = messages.pop();
    for (const { id, result, error } of messages.map((message) => JSON.parse(message))) {
      if (error) calls[id].reject(new Error(error.message));
      else calls[id]?.resolve(result);
    }
  });

  return (method, params, sessionId) => new Promise((resolve, reject) => {
    const id = calls.push({ resolve, reject }) - 1;
    chromium.stdio[3].write(`${JSON.stringify({ id, method, params, sessionId })}\0`);
  });
}

// The game gets a frame only when a script lets time pass, so a slow machine changes nothing.
function holdFrames() {
  const waiting = new Map();
  let now = 0, last = 0;
  window.requestAnimationFrame = (callback) => (waiting.set(++last, callback), last);
  window.cancelAnimationFrame = (id) => waiting.delete(id);
  window.passFrame = (length) => {
    now += length;
    const callbacks = [...waiting.values()];
    waiting.clear();
    for (const callback of callbacks) callback(now);
  };
}

export async function until(what, condition) {
  for (const deadline = Date.now() + 60_000; !(await condition()); await sleep(50)) {
    if (Date.now() > deadline) throw new Error(`gave up waiting until ${what}`);
  }
}

class Tab {
  constructor(browser, send, origin) { Object.assign(this, { browser, send, origin }); }

  async run(code, ...args) {
    const expression = `(${code})(...${JSON.stringify(args)})`;
    const reply = await this.send("Runtime.evaluate", { expression, returnByValue: true, awaitPromise: true });
    if (reply.exceptionDetails) throw new Error(reply.exceptionDetails.exception.description);
    return reply.result.value;
  }

  runOnEveryPage(code) {
    return this.send("Page.addScriptToEvaluateOnNewDocument", { source: `(${code})()` });
  }

  resize(width, height) {
    return this.send("Emulation.setDeviceMetricsOverride", { width, height, deviceScaleFactor: 1, mobile: false });
  }

  setMedia(settings) {
    const features = Object.entries(settings).map(([name, value]) => ({ name, value }));
    return this.send("Emulation.setEmulatedMedia", { features });
  }

  async visit(link) {
    await this.send("Page.navigate", { url: this.origin + link });
    await until("the title shows", async () => (await this.texts("h1")).length > 0);
    await this.pass(500);
  }

  // Four frames a second are the fewest that keep the game's clock true.
  async pass(milliseconds) {
    for (let left = milliseconds; left > 0; left -= 250) {
      await this.run((length) => passFrame(length), Math.min(left, 250));
    }
  }

  texts(selector) {
    return this.run((all) => [...document.querySelectorAll(all)].map((part) => part.textContent), selector);
  }

  boxes(selector) {
    return this.run(
      (all) => [...document.querySelectorAll(all)].map((part) => part.getBoundingClientRect().toJSON()),
      selector,
    );
  }

  async click(label) {
    await this.run((name) => {
      const buttons = [...document.querySelectorAll("button")];
      buttons.find((button) => (button.ariaLabel ?? button.textContent) === name).click();
    }, label);
  }

  // Gives up on a sky that's just been dealt, and waits for the buttons under its verdict.
  async giveUp() {
    await this.pass(1750);
    await this.click("I can’t find it");
    await this.pass(1000);
  }

  async tapAt(x, y) {
    for (const type of ["mousePressed", "mouseReleased"]) {
      await this.send("Input.dispatchMouseEvent", { type, x, y, button: "left", clickCount: 1 });
    }
  }

  // The [red, green, blue] of each pixel that shows in a box.
  async pixels({ x, y, width, height }) {
    const { data } = await this.send("Page.captureScreenshot", { clip: { x, y, width, height, scale: 1 } });
    return readPng(Buffer.from(data, "base64"));
  }
}

function readPng(file) {
  const [width, height, depth] = [file.readUInt32BE(16), file.readUInt32BE(20), file[25] === 6 ? 4 : 3];
  const chunks = [];
  for (let at = 8; at < file.length; at += 12 + file.readUInt32BE(at)) {
    const body = file.subarray(at + 8, at + 8 + file.readUInt32BE(at));
    if (file.toString("latin1", at + 4, at + 8) === "IDAT") chunks.push(body);
  }

  // Each row begins with a byte that says which neighbors its bytes were predicted from.
  const bytes = inflateSync(Buffer.concat(chunks)), stride = 1 + width * depth, pixels = [];
  for (let y = 0; y < height; y++) {
    const byteAt = (row, x) => (row < 0 || x < 0 ? 0 : bytes[row * stride + 1 + x]);
    for (let x = 0; x < width * depth; x++) {
      const [left, up, corner] = [byteAt(y, x - depth), byteAt(y - 1, x), byteAt(y - 1, x - depth)];
      const error = (value) => Math.abs(left + up - corner - value);
      const nearest = [left, up, corner].reduce((best, next) => (error(next) < error(best) ? next : best));
      bytes[y * stride + 1 + x] += [0, left, up, (left + up) >> 1, nearest][bytes[y * stride]];
    }

    for (let x = 0; x < width; x++) pixels.push([0, 1, 2].map((part) => byteAt(y, x * depth + part)));
  }

  return pixels;
}
