#!/usr/bin/env node
// The notes of a hat that has every part hidden, with large text or on a narrow phone.
import { deepEqual, equal, ok } from "node:assert/strict";
import { setTimeout as sleep } from "node:timers/promises";
import { inNewBrowser } from "./support/chromium.mjs";

// The page ignores a tap that follows another too closely, as the second half of a double tap.
async function tapWhole(tab, selector) {
  await sleep(600);
  const { x, y, isWhole } = await tab.run((selector) => {
    const button = document.querySelector(selector);
    scrollBy(0, button.getBoundingClientRect().y - innerHeight / 2);
    const [box, list] = [button, button.closest(".parts")].map((it) => it.getBoundingClientRect());
    const isWhole = list.left <= box.left && box.right <= list.right
      && button.scrollWidth <= button.clientWidth;
    return { x: box.x + box.width / 2, y: box.y + box.height / 2, isWhole };
  }, selector);
  ok(isWhole, `${selector} is cut off`);
  await tab.send("Input.dispatchTouchEvent", { type: "touchStart", touchPoints: [{ x, y }] });
  await tab.send("Input.dispatchTouchEvent", { type: "touchEnd", touchPoints: [] });
}

const parts = ["crank pivot", "rocker pivot", "crank", "link", "rocker", "spoon", "elbow"];

for (const [width, fontSize] of [[390, 24], [320, 16], [260, 16]]) {
  await inNewBrowser(`the notes work at ${width} wide, font ${fontSize}`, async (openTab) => {
    const tab = await openTab();
    await tab.useScreen({ width, fontSize, isTouch: true });
    await tab.send("Emulation.setScrollbarsHidden", { hidden: true });
    await tab.visit("/?hat=17");
    equal(await tab.run(() => document.documentElement.scrollWidth), width);
    for (const part of parts) {
      await tapWhole(tab, `[aria-label="Peek at the ${part}"]`);
      await tab.until(() => document.querySelector("dialog"));
      deepEqual(await tab.texts("dialog h2"), [`Peek at the hat's ${part}?`]);
      await tab.click("Cancel");
      await tab.until(() => !document.querySelector("dialog"));
    }

    await tapWhole(tab, ".side + button");
    await tab.until(() => document.querySelector(".side").innerText === "left");
  });
}
