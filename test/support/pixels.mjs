// What Chromium has really drawn, which a computed style doesn't tell in high contrast.

// Colors are "usual", or high contrast that's "light" or "dark". The window is tall enough for any
// screen, and nothing in it moves.
export async function useColors(tab, colors) {
  await tab.useScreen({ width: 1280, height: 1100 });
  await tab.send("Emulation.setEmulatedMedia", {
    features: [
      { name: "forced-colors", value: colors === "usual" ? "none" : "active" },
      { name: "prefers-color-scheme", value: colors === "dark" ? "dark" : "light" },
      { name: "prefers-reduced-motion", value: "reduce" },
    ],
  });
}

export function boxesOf(tab, selector) {
  return tab.run((selector) => (
    [...document.querySelectorAll(selector)].map((it) => it.getBoundingClientRect().toJSON())
  ), selector);
}

// Gives each box's pixels, as colors such as [255, 250, 238].
export async function pixelsIn(tab, boxes) {
  await tab.run(() => Promise.allSettled(document.getAnimations().map((it) => it.finished)));
  const { data } = await tab.send("Page.captureScreenshot", { optimizeForSpeed: true });
  const crops = await tab.run(async (png, boxes) => {
    const picture = await createImageBitmap(new Blob([Uint8Array.fromBase64(png)]));
    const pen = new OffscreenCanvas(picture.width, picture.height).getContext("2d");
    pen.drawImage(picture, 0, 0);
    return boxes.map(({ x, y, width, height }) => (
      new Uint8Array(pen.getImageData(x, y, width, height).data).toBase64()
    ));
  }, data, boxes);

  return crops.map((crop) => {
    const bytes = Buffer.from(crop, "base64");
    return Array.from({ length: bytes.length / 4 }, (_, at) => (
      [bytes[at * 4], bytes[at * 4 + 1], bytes[at * 4 + 2]]
    ));
  });
}

function luminance(color) {
  const [red, green, blue] = color.map((byte) => ((byte / 255 + 0.055) / 1.055) ** 2.4);
  return 0.2126 * red + 0.7152 * green + 0.0722 * blue + 0.05;
}

// The ratio of the lightest to the darkest, from 1 to 21.
export function contrastOf(pixels) {
  const levels = pixels.map(luminance);
  return levels.reduce((a, b) => Math.max(a, b)) / levels.reduce((a, b) => Math.min(a, b));
}
