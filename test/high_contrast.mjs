#!/usr/bin/env node
// The page in the system's high-contrast colors, judged by its pixels.
import { deepEqual, equal, ok } from "node:assert/strict";
import { inNewBrowser } from "./support/chromium.mjs";
import { markAt, openRack, runTrial } from "./support/moves.mjs";
import { boxesOf, contrastOf, pixelsIn, useColors } from "./support/pixels.mjs";

// A star is solid if its middle is unlike the corner of its box.
async function solidStars(tab, selector) {
  const stars = await boxesOf(tab, `${selector} .stars > *`);
  const spots = stars.flatMap(({ x, y, width, height }) => [
    { x: x + width / 2, y: y + height / 2, width: 1, height: 1 },
    { x: x + 1, y: y + 1, width: 1, height: 1 },
  ]);
  const pixels = (await pixelsIn(tab, spots)).flat();
  return stars.map((_, star) => contrastOf(pixels.slice(star * 2, star * 2 + 2)) > 1.2);
}

// A list's letter is in the half that its arrow isn't.
async function expectListsToRead(tab, letters) {
  deepEqual(await tab.texts("select option:checked"), letters);
  const halves = (await boxesOf(tab, "select")).map(({ x, y, width, height }) => (
    { x: x + 4, y: y + 4, width: width / 2 - 4, height: height - 8 }
  ));
  for (const pixels of await pixelsIn(tab, halves)) {
    ok(contrastOf(pixels) >= 4.5, "a list is blank");
  }
}

async function expectSameColor(tab, key, drawing, property) {
  const [pixels] = await pixelsIn(tab, await boxesOf(tab, key));
  const color = await tab.run((selector, property) => (
    getComputedStyle(document.querySelector(selector))[property]
  ), drawing, property);
  ok(pixels.some((pixel) => `rgb(${pixel.join(", ")})` === color), `${key} doesn't match`);
}

async function expectToStandOut(tab, selector, others) {
  const boxes = [...await boxesOf(tab, selector), ...await boxesOf(tab, others)];
  const [chosen, ...rest] = await pixelsIn(tab, boxes);
  const ground = (pixels) => pixels.toSorted()[pixels.length >> 1];
  for (const other of rest) {
    ok(contrastOf([ground(chosen), ground(other)]) >= 3, `${selector} doesn't stand out`);
  }
}

for (const colors of ["usual", "light", "dark"]) {
  await inNewBrowser(`only earned stars are solid, in ${colors} colors`, async (openTab) => {
    const tab = await openTab();
    await useColors(tab, colors);
    await tab.visit("/?hat=1");
    for (const button of ["Peek at the crank", "Show me", "Link shorter"]) await tab.click(button);
    await runTrial(tab, "Compare a full turn");
    await tab.set("Rocker pivot row", 2);
    await expectSameColor(tab, ".mouth-key", "#close-up .target", "stroke");
    await runTrial(tab, "Serve dinner");
    deepEqual(await solidStars(tab, ".dinner"), [true, true, false]);

    await tab.visit("/?code=bdgcmktmdtqv");
    await markAt(tab, 90);
    await openRack(tab);
    deepEqual(await solidStars(tab, ".shelf"), [true, true, ...Array(58).fill(false)]);
    deepEqual(await solidStars(tab, ".hatbox"), [false, false, false]);
  });

  await inNewBrowser(`the notes and the step read, in ${colors} colors`, async (openTab) => {
    const tab = await openTab();
    await useColors(tab, colors);
    await tab.visit("/?hat=17");
    await markAt(tab, 90);
    await expectListsToRead(tab, ["E", "3", "J", "5"]);
    equal((await tab.texts("[aria-current=step] strong")).join(), "1. Mark");
    await expectToStandOut(tab, "[aria-current=step]", ".steps [aria-current=false]");
    for (const rod of ["crank", "link", "rocker"]) {
      await expectSameColor(tab, `.of-${rod}:not(.round)`, `#pegboard .bar-${rod}`, "stroke");
    }
    for (const pivot of ["crank", "rocker"]) {
      await expectSameColor(tab, `.of-${pivot}.round`, `#pegboard .peg-${pivot}`, "fill");
    }
    await expectSameColor(tab, ".of-handle", "#pegboard .handle", "stroke");
    await expectSameColor(tab, ".hat-key", "#close-up .pin circle", "fill");
    await expectSameColor(tab, ".own-key", "#close-up .own-path", "stroke");

    await tab.visit("/?workshop");
    await expectListsToRead(tab, ["E", "2", "I", "3"]);
  });
}
