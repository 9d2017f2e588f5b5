#!/usr/bin/env node
// A player paints, leaves the page and comes back at random, all in one tab. However they come
// back, they have to find every throw that they haven't wiped.
import assert from "node:assert/strict";
import { withBuiltSite } from "./support/chromium.mjs";
import { drawFrom } from "./support/draw.mjs";
import { clickButton } from "./support/mouse.mjs";
import { pickedBucket, summary } from "./support/page.mjs";
import { firstPage, reload, travel, visit } from "./support/visits.mjs";
import { lob } from "./support/wall.mjs";

const stepCount = 150;
const linkedWalls = { "?wall=1": "Wall 1", "?wall=7": "Wall 7", "?surprise=5": "Surprise Wall 5" };
const queries = ["", "?wall=13", ...Object.keys(linkedWalls)];

// What README.md says that an address opens, when no wall has been won.
function openedAfresh(query, paint) {
  const linked = linkedWalls[query];
  const wall = paint?.wall ?? linked ?? "Wall 1";
  const parts = [wall, `${paint?.used ?? 0} used`];
  if (query && !linked) parts.push("a bad link");
  if (linked && linked !== wall) parts.push(`asks about ${linked}`);
  return [...parts, "Red"].join(", ");
}

async function wander(tab, draw) {
  const home = await firstPage(tab);
  const history = () => tab.send("Page.getNavigationHistory");
  const shown = async () => `${await summary(tab)}, ${await pickedBucket(tab)}`;
  const taken = [];
  const revivals = { changed: 0, unchanged: 0 };

  // The half-painted wall, and how each page of the history was left.
  let paint = null;
  const left = new Map();

  async function go(move) {
    const before = await history();
    left.set(before.entries[before.currentIndex].id, { paint, shown: await shown() });
    const isRevived = await move();
    const after = await history();
    const page = left.get(after.entries[after.currentIndex].id);
    const isAsLeft = isRevived && page.paint === paint;
    if (isRevived) revivals[isAsLeft ? "unchanged" : "changed"] += 1;

    const query = await tab.run(() => location.search);
    const [actual, expected] = [await shown(), isAsLeft ? page.shown : openedAfresh(query, paint)];
    assert.equal(actual, expected, `after ${taken.join(", ")}: "${actual}", not "${expected}"`);
  }

  const steps = {
    Back: () => go(() => travel(tab, -1)),
    Forward: () => go(() => travel(tab, 1)),
    reload: () => go(() => reload(tab)),
    open: () => go(() => visit(tab, home + draw.oneOf(queries))),
    async throw() {
      await lob(tab, draw.oneOf(["Red", "Blue"]), [150, 120]);
      const now = await summary(tab);
      const wall = paint?.wall ?? now.split(",")[0];
      paint = now.includes("Out of balloons") ? null : { wall, used: (paint?.used ?? 0) + 1 };
    },
    async "Wipe it"() {
      await clickButton(tab, "Wipe it");
      paint = null;
    },
  };

  function choicesOn(screen) {
    if (screen.includes("asks")) return ["Keep painting", "Wipe it", "Wipe it"];
    if (screen.includes("open")) return ["Close", "Close"];
    if (screen.includes("Out of balloons")) return ["Try again"];
    return ["throw", "throw", "throw", "Start over", "How to play"];
  }

  while (taken.length < stepCount) {
    const { currentIndex, entries } = await history();
    const choices = ["open", "reload", ...choicesOn(await summary(tab))];
    if (entries[currentIndex - 1]?.url.startsWith(home)) choices.push("Back", "Back");
    if (entries[currentIndex + 1]) choices.push("Forward", "Forward");
    const step = draw.oneOf(choices);
    taken.push(step);
    await (steps[step]?.() ?? clickButton(tab, step));
  }

  console.log("Pages that came back alive, by their kept wall:", revivals);
  assert.ok(revivals.changed >= 5 && revivals.unchanged >= 5);
}

await withBuiltSite((tab) => wander(tab, drawFrom(Number(process.env.SEED ?? 1))));
