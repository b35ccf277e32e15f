// Every kind of screen and dialog that the page has, each with as much on it as it can have.
import { damageSave, markAt, openRack, runTrial } from "./moves.mjs";

const servedGame = JSON.stringify({
  board: {
    crank_pivot: { column: 5, row: 2 }, rocker_pivot: { column: 0, row: 2 },
    crank: 1, link: 5, rocker: 8, handle: 6, bend: "left",
  },
  peeked: [], marks: [], stage: "served", is_repair_shown: true,
});

// Stops at each screen, and gives its name.
export async function* tour(tab) {
  await tab.visit("/?hat=17");
  yield "a new game";
  for (const angle of [0, 45, 90, 135, 180, 225, 270, 315]) await markAt(tab, angle);
  await runTrial(tab, "Compare a full turn");
  yield "eight marks and a best try";
  await tab.click("Peek at the rocker pivot");
  yield "a peek's question";
  await tab.click("Show me");
  await tab.click("Flip the elbow");
  yield "a spoon that leaves the picture";
  for (let presses = 0; presses < 6; presses++) await tab.click("Crank longer");
  yield "a jam";
  await tab.click("How to play");
  yield "the help";

  await tab.visit("/?code=bdgcmktmdtqv");
  await markAt(tab, 90);
  await tab.click("Peek at the crank");
  await tab.click("Show me");
  yield "a mark that's hit, on a homemade hat";
  await runTrial(tab, "Compare a full turn");
  yield "the repair";
  await tab.set("Crank pivot row", 2);
  await runTrial(tab, "Serve dinner");
  yield "a homemade hat's dinner";
  await openRack(tab);
  await tab.run(() => document.querySelector(".hatbox").scrollIntoView());
  await tab.until(() => document.querySelector(".hatbox a"));
  yield "the rack and the hatbox";
  await tab.click("Throw away Hearty Busby 9703");
  yield "the question of throwing away";

  // This damages the save, and adds a dinner on the first hat and a game that has no hat.
  await damageSave(tab, (text) => `${text}soup [1,${servedGame}] [29501,${servedGame}]`);
  await tab.visit("/?hat=1");
  yield "a dinner, and the notice of a damaged save";
  await openRack(tab);
  yield "the rack, with one of its hats open";
  await tab.click("Close");
  await tab.click("Play again");
  yield "the question of playing again";

  await tab.visit("/?workshop");
  await tab.click("Hide the crank");
  yield "the workshop";
  await tab.click("Wrap it up");
  yield "a wrapped hat";
  await tab.click("Close");
  for (let presses = 0; presses < 2; presses++) await tab.click("Crank longer");
  yield "a draft that jams";
  await tab.visit("/?code=soup");
  yield "a bad address";
}
