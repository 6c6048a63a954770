#!/usr/bin/env node
// Shares a dawn's skies in a browser that won't copy, so that the link has to be shown.
import assert from "node:assert/strict";
import { setTimeout as sleep } from "node:timers/promises";
import { runTests, until } from "./chromium.mjs";

function allowCopying(tab, isAllowed) {
  const setting = isAllowed ? "granted" : "denied";
  return tab.browser("Browser.setPermission", { permission: { name: "clipboard-write" }, setting });
}

// Each line of the page that has a link, once there's been time for a notice to come or go.
async function notices(tab) {
  await sleep(400);
  const lines = (await tab.run(() => document.body.innerText)).split("\n");
  return lines.filter((line) => line.includes(tab.origin));
}

async function assertNotices(tab, expected) { assert.deepEqual(await notices(tab), expected); }

async function share(tab) {
  await tab.click("Share these skies");
  await until("a notice shows", async () => (await notices(tab)).length > 0);
}

const showing = (tab, link) => `This browser wouldn’t copy the link, so here it is: ${tab.origin}/${link}`;

// Gives up until the dawn. Returns the link of a vigil, which is read from where it's remembered.
async function playToDawn(tab, button) {
  await tab.click(button);
  const number = await tab.run(() => JSON.parse(localStorage["magpie-bridge.vigil"] ?? "{}").bookmark?.vigil.number);
  while ((await tab.texts(".dawn")).length === 0) {
    await tab.giveUp();
    await tab.click((await tab.texts(".prompt .primary"))[0]);
  }

  return `?vigil=${number}&look=3`;
}

async function testLaterDawns(tab) {
  await allowCopying(tab, false);
  await playToDawn(tab, "Begin");
  await share(tab);
  await share(tab);
  await assertNotices(tab, [showing(tab, "?night=7&look=3")]);

  const vigil = await playToDawn(tab, "Keep a vigil");
  await assertNotices(tab, []);
  await share(tab);
  await assertNotices(tab, [showing(tab, vigil)]);

  await playToDawn(tab, "Another night");
  await assertNotices(tab, []);
  await share(tab);
  assert.match((await notices(tab)).join("\n"), /^This browser .*\/\?night=(?!7&)\d+&look=3$/);
}

// The highest number has the longest link, and the longest look needs no hint about a longer one.
async function testDone(tab) {
  const link = "?night=999999&look=12";
  await allowCopying(tab, false);
  await tab.visit(`/${link}`);
  await playToDawn(tab, "Begin");
  assert.deepEqual(await tab.texts("#summary"), [
    "Find three or four birds in a row near a bank, and follow where they point.",
  ]);

  await share(tab);
  await assertNotices(tab, [showing(tab, link)]);
  await tab.click("Done");
  await assertNotices(tab, []);
  await share(tab);
  await assertNotices(tab, [showing(tab, link)]);
}

// The browser answers each request to copy only when the script says how.
function holdClipboard() {
  navigator.clipboard.writeText = (link) => new Promise((resolve, reject) => {
    window.asked = link;
    window.answer = (isCopied) => (isCopied ? resolve() : reject(new DOMException("", "NotAllowedError")));
  });
}

// Whatever was answered at earlier dawns, and however late, a dawn shows a link just if its own
// latest press was refused.
async function testEveryAnswer(tab) {
  await tab.run(holdClipboard);
  await playToDawn(tab, "Begin");
  for (const answers of [[true], [false], [true, true], [true, false], [false, true], [false, false]]) {
    for (const isLastLate of [false, true]) {
      for (const [i, isCopied] of answers.entries()) {
        await tab.click("Share these skies");
        if (isLastLate && i === answers.length - 1) break;
        const link = await tab.run((value) => (answer(value), asked), isCopied);
        await assertNotices(tab, isCopied ? [] : [showing(tab, new URL(link).search)]);
      }

      await playToDawn(tab, "Another night");
      if (isLastLate) await tab.run((value) => answer(value), answers.at(-1));
      await assertNotices(tab, []);
    }
  }
}

await runTests([testLaterDawns, testDone, testEveryAnswer], {
  async prepare(tab) {
    await tab.resize(480, 400);
    await tab.visit("/?night=7&look=3");
  },
});
