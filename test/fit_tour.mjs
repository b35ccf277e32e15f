#!/usr/bin/env node
// On every screen, from the narrowest size up, each control and word is whole and in the clear.
import { ok } from "node:assert/strict";
import { inNewBrowser } from "./support/chromium.mjs";
import { tour } from "./support/tour.mjs";

// The narrowest sizes, some phones, and each side of the widths at which the layout changes.
const sizes = [
  ...[260, 290, 320, 360, 384, 390, 640, 641, 961].map((width) => ({ width, fontSize: 16 })),
  { width: 390, fontSize: 20 },
  ...[390, 480, 961, 1441].map((width) => ({ width, fontSize: 24 })),
];

// Runs in the page. The pictures scale as a whole, so their own labels are left out.
function findFaults(scope) {
  const faults = new Set(), slack = 0.6;
  const controls = "button, a, select, input";
  const drawings = ":is(button, a, li) svg, .swatch, .frame, .wood";

  function* shownElements() {
    for (const element of scope.querySelectorAll(`${controls}, ${drawings}`)) {
      const name = element.ariaLabel || element.textContent.slice(0, 30) || element.classList[0];
      if (element.checkVisibility()) yield { name, element, box: element.getBoundingClientRect() };
    }
  }

  function* shownWords() {
    const texts = document.createTreeWalker(scope, NodeFilter.SHOW_TEXT), range = new Range();
    while (texts.nextNode()) {
      const text = texts.currentNode, element = text.parentElement;
      if (element.closest("svg, select, .sr-only")) continue;
      for (const { 0: name, index } of text.data.matchAll(/[^\s-]+/g)) {
        range.setStart(text, index);
        range.setEnd(text, index + name.length);
        const lines = range.getClientRects();
        if (lines.length > 1 && !element.closest(".address")) faults.add(`"${name}" is split`);

        // A line's box is taller than its letters.
        for (const { x, y, width, height } of lines) {
          const box = new DOMRect(x, y + height * 0.2, width, height * 0.6);
          yield { name, element, box, isWord: true };
        }
      }
    }
  }

  // A dialog may scroll up and down, but nothing else may.
  function isCutOff({ element, box, isWord }) {
    let outer = isWord ? element : element.parentElement;
    for (; scope.contains(outer); outer = outer.parentElement) {
      const { overflow, borderLeftWidth } = getComputedStyle(outer);
      if (overflow === "visible" && borderLeftWidth === "0px" && !outer.matches(controls)) continue;
      const { left, right, top, bottom } = outer.getBoundingClientRect();
      if (box.left < left - slack || box.right > right + slack) return true;
      if (outer !== scope && (box.top < top - slack || box.bottom > bottom + slack)) return true;
    }
    return box.left < -slack || box.right > document.documentElement.clientWidth + slack;
  }

  function overlaps({ element, box }, other) {
    const across = Math.min(box.right, other.box.right) - Math.max(box.left, other.box.left);
    const down = Math.min(box.bottom, other.box.bottom) - Math.max(box.top, other.box.top);
    return across > slack && down > slack && (other.isWord || !other.element.contains(element));
  }

  // A list needs room for one letter, and a slider for a few.
  function isSqueezed(field) {
    const { paddingLeft, paddingRight, fontSize } = getComputedStyle(field);
    const room = field.clientWidth - parseFloat(paddingLeft) - parseFloat(paddingRight);
    return room < (field.type === "range" ? 4 : 0.8) * parseFloat(fontSize);
  }

  const pieces = [...shownElements(), ...shownWords()];
  for (const [at, piece] of pieces.entries()) {
    if (isCutOff(piece)) faults.add(`"${piece.name}" is cut off`);
    for (const other of pieces.slice(0, at)) {
      if (overlaps(piece, other)) faults.add(`"${piece.name}" overlaps "${other.name}"`);
    }
  }
  for (const field of scope.querySelectorAll("select, input[type=range]")) {
    if (isSqueezed(field)) faults.add(`"${field.ariaLabel}" is squeezed`);
  }
  for (const box of [document.documentElement, scope]) {
    if (box.scrollWidth > box.clientWidth) faults.add(`${box.localName} scrolls sideways`);
  }
  return [...faults];
}

// Runs in the page. A dialog grows as it opens, and the hearts at dinner never stop.
function finishAnimations() {
  for (const animation of document.getAnimations()) {
    if (animation.effect.getTiming().iterations !== Infinity) animation.finish();
  }
}

await inNewBrowser("every screen fits, with a mouse or a touch screen", async (openTab) => {
  const tab = await openTab(), faults = [];
  for await (const screen of tour(tab)) {
    await tab.run(finishAnimations);
    for (const device of sizes.flatMap((size) => [size, { ...size, isTouch: true }])) {
      await tab.useScreen(device);
      const found = (await tab.runInFront(findFaults)).join(", ");
      if (found) faults.push(`${screen}, ${JSON.stringify(device)}: ${found}`);
    }
  }
  ok(faults.length === 0, faults.join("\n"));
});
