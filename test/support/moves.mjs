// Moves in the game, for the scripts in the folder above.

export async function markAt(tab, angle) {
  await tab.set("Crank angle", angle);
  await tab.run(() => document.querySelector("#mark").click());
  await tab.settle();
}

export async function runTrial(tab, button) {
  await tab.click(button);
  await tab.until(() => document.querySelector(".report").textContent !== "Turning…");
}

export async function serveFirstHat(tab) {
  await tab.click("Crank shorter");
  await tab.click("Link shorter");
  await runTrial(tab, "Compare a full turn");
  await tab.set("Rocker pivot row", 2);
  await runTrial(tab, "Serve dinner");
}

export async function openRack(tab) {
  await tab.run(() => document.querySelector(".masthead button").click());
  await tab.settle();
}

const saveKey = "soup-hat";

export const setAsideBy = (tab) => tab.run((key) => localStorage[`${key}.unread`], saveKey);

// Changes the save's text behind the page's back, and gives the new text.
export async function damageSave(tab, damage) {
  const text = damage(await tab.run((key) => localStorage[key], saveKey));
  await tab.run((key, text) => localStorage.setItem(key, text), saveKey, text);
  return text;
}
