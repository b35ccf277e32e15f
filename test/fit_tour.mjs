#!/usr/bin/env node
// On every screen, at every size from the narrowest, each control and word is whole and in the clear.
import { ok } from "node:assert/strict";
import { inNewBrowser } from "./support/chromium.mjs";
import { tour } from "./support/tour.mjs";

// The narrowest sizes, some phones, and each side of the widths at which the layout changes.
const widthsByFont = [[16, [260, 290, 320, 360, 390, 640, 641, 961]], [20, [390]], [24, [390, 480, 961, 1441]]];

// Runs in the page. The pictures scale as a whole, so their own labels are left out.
function findFaults() {
  const scope = [...document.querySelectorAll(":modal")].at(-1) ?? document.querySelector("main");
  const faults = [], pieces = [], range = new Range(), slack = 0.6;
  const controls = "button, a, select, input";
  const spills = (box, outer) => box.left < outer.left - slack || box.right > outer.right + slack;
  const overhangs = (box, outer) => box.top < outer.top - slack || box.bottom > outer.bottom + slack;

  for (const element of scope.querySelectorAll(`${controls}, :is(button, a, li) svg, .swatch, .frame, .wood`)) {
    const name = element.ariaLabel ?? (element.textContent.slice(0, 30) || element.getAttribute("class"));
    if (element.checkVisibility()) pieces.push({ name, element, box: element.getBoundingClientRect() });
  }

  const texts = document.createTreeWalker(scope, NodeFilter.SHOW_TEXT);
  while (texts.nextNode()) {
    const text = texts.currentNode, element = text.parentElement;
    if (element.closest("svg, select, .sr-only")) continue;
    for (const word of text.data.matchAll(/[^\s-]+/g)) {
      range.setStart(text, word.index);
      range.setEnd(text, word.index + word[0].length);
      const lines = range.getClientRects();
      if (lines.length > 1 && !element.closest(".address")) faults.push(`"${word[0]}" is split`);

      // A line's box is taller than its letters.
      for (const { x, y, width, height } of lines) {
        pieces.push({ name: word[0], element, isWord: true, box: new DOMRect(x, y + height / 5, width, height * 0.6) });
      }
    }
  }

  for (const [at, { name, element, isWord, box }] of pieces.entries()) {
    if (spills(box, { left: 0, right: document.documentElement.clientWidth })) faults.push(`"${name}" is off the screen`);
    for (let outer = isWord ? element : element.parentElement; scope.contains(outer); outer = outer.parentElement) {
      const { overflow, borderLeftWidth } = getComputedStyle(outer), bounds = outer.getBoundingClientRect();
      const isBox = overflow !== "visible" || borderLeftWidth !== "0px" || outer.matches(controls);
      if (isBox && (spills(box, bounds) || (outer !== scope && overhangs(box, bounds)))) faults.push(`"${name}" is cut off`);
    }

    for (const other of pieces.slice(0, at)) {
      const across = Math.min(box.right, other.box.right) - Math.max(box.left, other.box.left);
      const down = Math.min(box.bottom, other.box.bottom) - Math.max(box.top, other.box.top);
      const isInside = !other.isWord && other.element.contains(element);
      if (across > slack && down > slack && !isInside) faults.push(`"${name}" overlaps "${other.name}"`);
    }
  }

  for (const field of scope.querySelectorAll("select, input[type=range]")) {
    const { paddingLeft, paddingRight, fontSize } = getComputedStyle(field);
    const room = (field.clientWidth - parseFloat(paddingLeft) - parseFloat(paddingRight)) / parseFloat(fontSize);
    if (room < (field.type === "range" ? 4 : 0.8)) faults.push(`"${field.ariaLabel}" is squeezed`);
  }

  for (const box of [document.documentElement, scope]) {
    if (box.scrollWidth > box.clientWidth) faults.push(`${box.localName} scrolls sideways`);
  }
  return [...new Set(faults)];
}

await inNewBrowser("every screen fits, with a mouse or a touch screen", async (openTab) => {
  const tab = await openTab(), faults = [];
  for await (const screen of tour(tab)) {
    await tab.run(() => document.getAnimations().filter((it) => !it.animationName?.includes("rise")).forEach((it) => it.finish()));
    for (const [fontSize, widths] of widthsByFont) {
      for (const width of widths) {
        for (const isTouch of [true, false]) {
          await tab.useScreen({ width, fontSize, isTouch });
          const found = await tab.run(findFaults);
          if (found.length > 0) faults.push(`${screen}, ${width} wide, font ${fontSize}, ${isTouch ? "touch" : "mouse"}: ${found.join(", ")}`);
        }
      }
    }
  }
  ok(faults.length === 0, faults.join("\n"));
});
