#!/usr/bin/env node
// Shares a dawn's skies in a browser that won't copy, so that the link has to be shown.
import assert from "node:assert/strict";
import { setTimeout as sleep } from "node:timers/promises";
import { until, withTab } from "./chromium.mjs";

function allowCopying(tab, isAllowed) {
  const setting = isAllowed ? "granted" : "denied";
  return tab.browser("Browser.setPermission", { permission: { name: "clipboard-write" }, setting });
}

// Whatever the page says about a link, once there's been time for a notice to come or go.
async function notices(tab) {
  await sleep(600);
  const lines = (await tab.run(() => document.body.innerText)).split("\n");
  return lines.filter((line) => /link/i.test(line) && !line.startsWith("Your brain"));
}

async function share(tab) {
  await tab.click("Share these skies");
  await until("a notice shows", async () => (await notices(tab)).length > 0);
}

const showing = (tab, link) => `This browser wouldn’t copy the link, so here it is: ${tab.origin}/${link}`;

// Gives up until the dawn. Returns the link of a vigil, which is read from where it's remembered.
async function playToDawn(tab, button) {
  await tab.click(button);
  const number = await tab.run(() => JSON.parse(localStorage["magpie-bridge.vigil"] ?? "{}").bookmark?.vigil.number);
  while ((await tab.texts(".dawn")).length === 0) {
    await tab.pass(1750);
    await tab.click("I can’t find it");
    await tab.pass(1000);
    await tab.click((await tab.texts(".prompt .primary"))[0]);
  }

  return `?vigil=${number}&look=3`;
}

async function testLaterDawns(tab) {
  await allowCopying(tab, false);
  await playToDawn(tab, "Begin");
  await share(tab);
  await share(tab);
  assert.deepEqual(await notices(tab), [showing(tab, "?night=7&look=3")]);

  const vigil = await playToDawn(tab, "Keep a vigil");
  assert.deepEqual(await notices(tab), []);
  await share(tab);
  assert.deepEqual(await notices(tab), [showing(tab, vigil)]);

  await playToDawn(tab, "Another night");
  assert.deepEqual(await notices(tab), []);
  await share(tab);
  assert.match((await notices(tab)).join("\n"), /^This browser .*\/\?night=(?!7&)\d+&look=3$/);
}

await Promise.all([testLaterDawns].map((test) =>
  withTab([], async (tab) => {
    await tab.resize(480, 400);
    await tab.visit("/?night=7&look=3");
    await test(tab);
  }).catch((error) => {
    console.error(`${test.name} failed:`, error.message);
    process.exitCode = 1;
  })
));
