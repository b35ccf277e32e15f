// Moves in the game, for the scripts in the folder above.

export async function markAt(tab, angle) {
  await tab.set("Crank angle", angle);
  await tab.run(() => document.querySelector("#mark").click());
  await tab.settle();
}

export async function runTrial(tab, button) {
  await tab.click(button);
  await tab.until(() => document.querySelector(".report").textContent !== "Turning…");
}

export async function serveFirstHat(tab) {
  await tab.click("Crank shorter");
  await tab.click("Link shorter");
  await runTrial(tab, "Compare a full turn");
  await tab.set("Rocker pivot row", 2);
  await runTrial(tab, "Serve dinner");
}

export async function openRack(tab) {
  await tab.run(() => document.querySelector(".masthead button").click());
  await tab.settle();
}
