#!/usr/bin/env node
// A page that the browser has kept for Back or Forward, while its save was played on and damaged.
import { deepEqual, equal } from "node:assert/strict";
import { inNewBrowser } from "./support/chromium.mjs";
import { damageSave, markAt, openRack, serveFirstHat, setAsideBy } from "./support/moves.mjs";

const notice = "Some saved games couldn't be read, so those hats start afresh.";

async function damageThirdHat(tab) {
  await openRack(tab);
  await tab.click("Hat 3, 0 stars");
  await markAt(tab, 45);
  return damageSave(tab, (text) => text.replace("[45]", "[999]"));
}

async function starsOnRack(tab) {
  await openRack(tab);
  const [total] = await tab.texts(".total");
  await tab.click("Close");
  return total.split(".")[0];
}

async function expectThreeStarDinner(tab) {
  equal((await tab.texts(".dinner .earned")).length, 3);
  equal(await starsOnRack(tab), "You have 3 of 60 stars");
}

await inNewBrowser("a mark after Back keeps a dinner that was served since", async (openTab) => {
  const tab = await openTab();
  await tab.visit("/?hat=2");
  await markAt(tab, 90);
  await tab.visit("/?hat=1");
  await serveFirstHat(tab);
  const damaged = await damageThirdHat(tab);
  await tab.returnToKeptPage(-2);
  deepEqual(await tab.texts(".damaged"), [notice]);
  equal(await starsOnRack(tab), "You have 3 of 60 stars");

  await markAt(tab, 180);
  await tab.reload();
  deepEqual(await tab.texts(".marks .degrees"), ["90°", "180°"]);
  await tab.visit("/?hat=1");
  await expectThreeStarDinner(tab);
  await tab.visit("/?hat=3");
  deepEqual(await tab.texts(".marks li, .damaged"), []);
  equal(await setAsideBy(tab), damaged);
});

for (const [button, pages] of [["Back", -1], ["Forward", 1]]) {
  await inNewBrowser(`${button} shows a dinner that another tab has served`, async (openTab) => {
    const tab = await openTab();
    await tab.visit("/elsewhere");
    await tab.visit("/?hat=1");
    await markAt(tab, 90);
    await (button === "Back" ? tab.visit("/elsewhere") : tab.returnToKeptPage(-1));

    const other = await openTab();
    await other.visit("/?hat=1");
    await serveFirstHat(other);
    await damageThirdHat(other);
    await tab.returnToKeptPage(pages);
    await expectThreeStarDinner(tab);
    deepEqual(await tab.texts(".damaged"), [notice]);
    await tab.reload();
    await expectThreeStarDinner(tab);
  });
}

await inNewBrowser("the notice goes when a page comes back to a whole save", async (openTab) => {
  const tab = await openTab();
  await tab.visit("/?hat=1");
  await damageThirdHat(tab);
  await tab.reload();
  deepEqual(await tab.texts(".damaged"), [notice]);
  await tab.visit("/?hat=2");
  await markAt(tab, 90);
  await tab.returnToKeptPage(-1);
  deepEqual(await tab.texts(".damaged"), []);
});
