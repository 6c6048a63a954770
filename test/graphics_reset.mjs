#!/usr/bin/env node
// Crashes the graphics process, as a driver would, and looks at what the window then shows.
import assert from "node:assert/strict";
import { runTests, until } from "./chromium.mjs";

// A canvas is only lost if it's on a GPU, so Chromium is given one that's drawn in software.
const gpu = [
  "--enable-gpu", "--use-gl=angle", "--use-angle=swiftshader", "--enable-unsafe-swiftshader",
  "--ignore-gpu-blocklist", "--enable-gpu-rasterization", "--disable-gpu-process-crash-limit",
];

// Counts the canvases that have been lost, and those that are still to come back.
function watchCanvases() {
  const getContext = HTMLCanvasElement.prototype.getContext, pens = new Set();
  window.losses = 0;
  window.isAnyLost = () => [...pens].some((pen) => pen.isContextLost());
  HTMLCanvasElement.prototype.getContext = function (...options) {
    const pen = getContext.apply(this, options);
    if (!pens.has(pen)) this.addEventListener("contextlost", () => losses++);
    pens.add(pen);
    return pen;
  };
}

async function resetGraphics(tab, whileLost) {
  await tab.run(() => (losses = 0));
  await tab.browser("Browser.crashGpuProcess");
  await until("the graphics are lost", () => tab.run(() => losses > 0));
  await whileLost?.(tab);
  await until("the graphics are back", () => tab.run(() => !isAnyLost()));
}

async function picture(tab) { return tab.pixels((await tab.boxes("#stage"))[0]); }

function assertSame(seen, expected, what) {
  const differs = (pixel, i) => pixel.some((level, part) => Math.abs(level - expected[i][part]) > 8);
  assert.equal(seen.length, expected.length);
  assert.equal(seen.filter(differs).length, 0, `some pixels are wrong in ${what}`);
}

// With less motion nothing twinkles, so two pictures can be compared.
async function open(tab, width = 900, height = 620) {
  await tab.setMedia({ "prefers-reduced-motion": "reduce" });
  await tab.resize(width, height);
  await tab.visit("/?vigil=7&look=3");
}

// Returns pictures of the second sky in moonlight, in the dark and with some thread.
async function playTwoSkies(tab, interrupt) {
  await open(tab);
  await tab.click("Keep a vigil");
  await tab.pass(2000);
  await tab.click("I can’t find it");
  await tab.pass(1500);
  await interrupt(tab);
  await tab.click("On to 25°");
  await tab.pass(2000);
  const moonlit = await picture(tab);
  await tab.pass(2500);
  const dark = await picture(tab);
  await tab.tapAt(200, 300);
  await tab.tapAt(400, 350);
  await tab.pass(250);
  await interrupt(tab);
  await tab.pass(1000);
  assert.deepEqual(await tab.texts(".prompt strong"), ["The moon has gone."]);
  assert.deepEqual(await tab.texts(".progress"), ["25° 2 of 16"]);
  return { moonlit, dark, threaded: await picture(tab) };
}

async function testTwoSkies(tab) {
  const expected = await playTwoSkies(tab, () => {});
  assert.notDeepEqual(expected.moonlit, expected.dark);
  assert.notDeepEqual(expected.threaded, expected.dark);
  const seen = await playTwoSkies(tab, resetGraphics);
  for (const name in expected) assertSame(seen[name], expected[name], `the ${name} sky`);
}

// What can happen while the graphics are away. None lets any of the game's time pass.
const meanwhile = {
  "no frames, as in a hidden tab": () => {},
  "frames": async (tab) => {
    for (let i = 0; i < 3; i++) await tab.run(() => passFrame(0));
  },
  "resizing": async (tab) => {
    for (const width of [400, 480]) {
      await tab.resize(width, 400);
      await tab.run(() => passFrame(0));
    }
  },
};

// Each screen follows from the one before. A small window is quicker to paint.
const screens = {
  "the title": (tab) => open(tab, 480, 400),
  "the wait": (tab) => tab.click("Keep a vigil").then(() => tab.pass(500)),
  "the look": (tab) => tab.pass(2000),
  "a thread in the dark": (tab) => tab.tapAt(200, 150).then(() => tab.pass(2000)),
  "a verdict": (tab) => tab.click("Cross here").then(() => tab.pass(1500)),
};

// Whenever the reset comes, the first frame after it has the same picture and words as the last.
async function testEveryScreen(tab) {
  for (const [screen, reach] of Object.entries(screens)) {
    await reach(tab);
    const [expected, words] = [await picture(tab), await tab.texts("main")];
    for (const [happening, whileLost] of Object.entries(meanwhile)) {
      await resetGraphics(tab, whileLost);
      await tab.run(() => passFrame(0));
      assertSame(await picture(tab), expected, `${screen}, after a reset with ${happening}`);
      assert.deepEqual(await tab.texts("main"), words);
    }
  }
}

// A browser may keep one canvas off the GPU. Then that one hears nothing when the others are lost.
async function testUnheardReset(tab) {
  await tab.runOnEveryPage(() => {
    const getContext = HTMLCanvasElement.prototype.getContext;
    HTMLCanvasElement.prototype.getContext = function (kind) {
      return getContext.call(this, kind, { willReadFrequently: this.isConnected });
    };
  });

  await testTwoSkies(tab);
}

// However the backdrop comes to be blank, nothing of an earlier frame shows through it.
async function testBlankBackdrop(tab) {
  await tab.runOnEveryPage(() => (CanvasRenderingContext2D.prototype.drawImage = () => {}));
  await open(tab);
  await tab.click("Keep a vigil");
  await tab.pass(500);
  const empty = await picture(tab);
  await tab.pass(4500);
  assertSame(await picture(tab), empty, "the dark after a look with no backdrop");
}

await runTests([testTwoSkies, testEveryScreen, testUnheardReset, testBlankBackdrop], {
  flags: gpu,
  prepare: (tab) => tab.runOnEveryPage(watchCanvases),
});
