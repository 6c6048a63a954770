#!/usr/bin/env node
// Crashes the graphics process, as a driver would, and looks at what the window then shows.
import assert from "node:assert/strict";
import { until, withTab } from "./chromium.mjs";

// A canvas is only lost if it's on a GPU, so Chromium is given one that's drawn in software.
const gpu = [
  "--enable-gpu", "--use-gl=angle", "--use-angle=swiftshader", "--enable-unsafe-swiftshader",
  "--ignore-gpu-blocklist", "--enable-gpu-rasterization", "--disable-gpu-process-crash-limit",
];

// Counts the canvases that have been lost, and those that are still to come back.
function watchCanvases() {
  const getContext = HTMLCanvasElement.prototype.getContext, pens = new Set();
  window.losses = 0;
  window.isAnyLost = () => [...pens].some((pen) => pen.isContextLost());
  HTMLCanvasElement.prototype.getContext = function (...options) {
    const pen = getContext.apply(this, options);
    if (!pens.has(pen)) this.addEventListener("contextlost", () => losses++);
    pens.add(pen);
    return pen;
  };
}

async function resetGraphics(tab) {
  await tab.run(() => (losses = 0));
  await tab.browser("Browser.crashGpuProcess");
  await until("the graphics are lost", () => tab.run(() => losses > 0));
  await until("the graphics are back", () => tab.run(() => !isAnyLost()));
}

async function picture(tab) { return tab.pixels((await tab.boxes("#stage"))[0]); }

function assertSame(seen, expected, what) {
  const differs = (pixel, i) => pixel.some((level, part) => Math.abs(level - expected[i][part]) > 8);
  assert.equal(seen.length, expected.length);
  assert.equal(seen.filter(differs).length, 0, `some pixels are wrong in ${what}`);
}

// With less motion nothing twinkles, so two pictures can be compared.
async function open(tab) {
  await tab.setMedia({ "prefers-reduced-motion": "reduce" });
  await tab.resize(900, 620);
  await tab.visit("/?vigil=7&look=3");
}

// Returns pictures of the second sky in moonlight, in the dark and with some thread.
async function playTwoSkies(tab, interrupt) {
  await open(tab);
  await tab.click("Keep a vigil");
  await tab.pass(2000);
  await tab.click("I can’t find it");
  await tab.pass(1500);
  await interrupt(tab);
  await tab.click("On to 25°");
  await tab.pass(2000);
  const moonlit = await picture(tab);
  await tab.pass(2500);
  const dark = await picture(tab);
  await tab.tapAt(200, 300);
  await tab.tapAt(400, 350);
  await tab.pass(250);
  await interrupt(tab);
  await tab.pass(1000);
  assert.deepEqual(await tab.texts(".prompt strong"), ["The moon has gone."]);
  assert.deepEqual(await tab.texts(".progress"), ["25° 2 of 16"]);
  return { moonlit, dark, threaded: await picture(tab) };
}

await withTab(gpu, async (tab) => {
  await tab.runOnEveryPage(watchCanvases);
  const expected = await playTwoSkies(tab, () => {});
  assert.notDeepEqual(expected.moonlit, expected.dark);
  assert.notDeepEqual(expected.threaded, expected.dark);
  const seen = await playTwoSkies(tab, resetGraphics);
  for (const name in expected) assertSame(seen[name], expected[name], `the ${name} sky`);
});
