#!/usr/bin/env node
// Plays in a light and a dark high-contrast theme, and measures what the window shows.
import assert from "node:assert/strict";
import { runTests } from "./chromium.mjs";

// Luminance and contrast are as WCAG defines them.
function luminance(pixel) {
  const [red, green, blue] = pixel.map((level) => level / 255)
    .map((share) => (share <= 0.04045 ? share / 12.92 : ((share + 0.055) / 1.055) ** 2.4));
  return 0.2126 * red + 0.7152 * green + 0.0722 * blue;
}

const contrast = (a, b) => (Math.max(a, b) + 0.05) / (Math.min(a, b) + 0.05);

function finishFading() { for (const animation of document.getAnimations()) animation.finish(); }

// How each match stands out, which is by its best pixels against the same ones without it.
async function contrasts(tab, selector) {
  const setHidden = (all, isHidden) => {
    for (const part of document.querySelectorAll(all)) part.style.visibility = isHidden ? "hidden" : "";
  };
  const read = async (isHidden) => {
    await tab.run(setHidden, selector, isHidden);
    await tab.run(finishFading);
    const boxes = (await tab.boxes(selector)).filter((box) => box.width > 0);
    const pictures = [];
    for (const box of boxes) pictures.push((await tab.pixels(box)).map(luminance));
    return pictures;
  };

  const [behind, shown] = [await read(true), await read(false)];
  assert.ok(shown.length > 0, `nothing matches ${selector}`);
  return shown.map((pixels, i) =>
    pixels.map((pixel, at) => contrast(pixel, behind[i][at])).sort((a, b) => b - a)[4]
  );
}

async function assertStandsOut(tab, selector) {
  for (const ratio of await contrasts(tab, selector)) {
    assert.ok(ratio >= 3, `${selector} stands out by only ${ratio.toFixed(1)} to 1`);
  }
}

// How each lantern looks, by its middle. One that's alight is over 3 to 1 above one that's out.
async function lanterns(tab) {
  await tab.run(finishFading);
  const middles = [];
  for (const { x, y, width, height } of await tab.boxes(".lantern")) {
    const [pixel] = await tab.pixels({ x: x + width / 2, y: y + height / 2, width: 1, height: 1 });
    middles.push(luminance(pixel));
  }

  return middles.map((middle) => (middle > 0.5 ? "alight" : middle < 0.1 ? "out" : "unclear"));
}

async function testNight(tab) {
  await tab.visit("/?night=7&look=3");
  await tab.click("Begin");
  await tab.pass(250);
  assert.deepEqual(await lanterns(tab), ["alight", "alight", "alight"]);
  await tab.giveUp();
  await tab.click("Try another at 20°");
  await tab.giveUp();
  assert.deepEqual(await lanterns(tab), ["alight", "out", "out"]);
  await assertStandsOut(tab, `[aria-label="Mute"] svg`);
  await tab.click("Mute");
  await assertStandsOut(tab, `[aria-label="Unmute"] svg`);
}

// A theme recolors words and backgrounds, but neither the canvas nor a drawing's own colors. So
// wherever the two meet, something can be lost. These are the marks that tell the player anything.
async function testEveryScreen(tab) {
  const check = async (...selectors) => {
    for (const selector of selectors) await assertStandsOut(tab, selector);
  };

  await tab.visit("/?night=7&look=3");
  await check("h1", "button", ".looks svg");
  await tab.click("Begin");
  await tab.pass(2000);
  await check(".bends li", ".moon path", ".lantern.lit", ".sound svg", ".prompt p > *", "button:enabled");

  await tab.resize(390, 1400);
  await tab.visit("/?vigil=7&look=3");
  await tab.click("Keep a vigil");
  await tab.giveUp();
  await check(".progress > *", ".sound svg", ".prompt p > *", "button");
  await tab.run(() => {
    const vigil = { number: 7, finds: [true, ...Array(14).fill(false)] };
    localStorage["magpie-bridge.vigil"] = JSON.stringify({ bookmark: { id: "a", vigil, pace: "glance" } });
  });
  await tab.visit("/");
  await tab.click("Go on with your vigil");
  await tab.giveUp();
  await tab.click("See the dawn");
  await check("h1", "button", ".chart text", ".star", ".ring", "figcaption span");
}

await Promise.all(["light", "dark"].map((scheme) => runTests([testNight, testEveryScreen], {
  setting: `in a ${scheme} theme`,
  async prepare(tab) {
    await tab.resize(900, 620);
    await tab.setMedia({ "forced-colors": "active", "prefers-color-scheme": scheme });
  },
})));
