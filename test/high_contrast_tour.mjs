#!/usr/bin/env node
// On every screen, the words can be read in the usual colors, and whatever can be read or told
// apart in those can in high contrast too.
import { ok } from "node:assert/strict";
import { inNewBrowser } from "./support/chromium.mjs";
import { contrastOf, pixelsIn, useColors } from "./support/pixels.mjs";
import { tour } from "./support/tour.mjs";

// Runs in the page. A closed list's words are in the half that its arrow isn't.
function wordsInSight(scope) {
  const found = [...scope.querySelectorAll("select")].map((list) => {
    const { x, y, width, height } = list.getBoundingClientRect();
    return { words: list.ariaLabel, x: x + 4, y: y + 4, width: width / 2 - 4, height: height - 8 };
  });

  const texts = document.createTreeWalker(scope, NodeFilter.SHOW_TEXT), range = new Range();
  while (texts.nextNode()) {
    const text = texts.currentNode, element = text.parentElement, words = text.data.trim();
    range.selectNode(text);

    // A range's box is rounded too coarsely in a picture's tiny units.
    const isInPicture = element.closest("svg") !== null;
    const [box] = (isInPicture ? element : range).getClientRects();
    const isShown = element.checkVisibility({ visibilityProperty: true })
      && !element.closest(".sr-only, :disabled");
    if (words && box && isShown) found.push({ words, isInPicture, ...box.toJSON() });
  }
  return found;
}

// Runs in the page. Takes a state from the first element that has it, or gives it back.
function toggleState(scope, state) {
  const element = scope.querySelector("[data-toggled]") ?? scope.querySelector(state.selector);
  if (!element) return null;
  element.toggleAttribute("data-toggled");
  if (state.name) element.classList.toggle(state.name);
  else element.ariaCurrent = element.ariaCurrent === "false" ? state.current : "false";
  return element.getBoundingClientRect().toJSON();
}

// The states that no words on the screen give.
const states = [
  { selector: ".steps [aria-current=step]", current: "step" },
  { selector: ".shelf [aria-current=page]", current: "page" },
  { selector: ".hatbox [aria-current=page]", current: "page" },
  { selector: ".marks .hit", name: "hit" },
];

async function contrastsOfWords(tab) {
  const found = await tab.runInFront(wordsInSight);
  const pixels = await pixelsIn(tab, found);
  return found.map((words, at) => ({ ...words, contrast: contrastOf(pixels[at]) }));
}

async function isUnseen(tab, state) {
  const box = await tab.runInFront(toggleState, state);
  if (!box) return false;
  const [without] = await pixelsIn(tab, [box]);
  await tab.runInFront(toggleState, state);
  const [shown] = await pixelsIn(tab, [box]);
  return shown.filter((pixel, at) => contrastOf([pixel, without[at]]) >= 3).length < box.width;
}

await inNewBrowser("every screen reads, in any colors", async (openTab) => {
  const tab = await openTab(), faults = new Set();
  await useColors(tab, "usual");
  for await (const screen of tour(tab)) {
    await useColors(tab, "usual");
    const usual = await contrastsOfWords(tab);
    for (const { words, contrast, isInPicture } of usual) {
      // A rod or a spoon may pass in front of a picture's label.
      if (contrast < 2 && !isInPicture) faults.add(`${screen}, usual: can't read "${words}"`);
    }

    for (const colors of ["light", "dark"]) {
      await useColors(tab, colors);
      for (const [at, { words, contrast }] of (await contrastsOfWords(tab)).entries()) {
        const least = Math.min(4.5, usual[at].contrast * 0.9);
        if (contrast < least) faults.add(`${screen}, ${colors}: can't read "${words}"`);
      }
      for (const state of states) {
        if (await isUnseen(tab, state)) faults.add(`${screen}, ${colors}: no ${state.selector}`);
      }
    }
  }
  ok(faults.size === 0, [...faults].join("\n"));
});
