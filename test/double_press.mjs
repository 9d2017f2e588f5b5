#!/usr/bin/env node
// Sends slow double clicks and a phone's double taps, which a page test can't.
import assert from "node:assert/strict";
import { setTimeout as sleep } from "node:timers/promises";
import { withBuiltSite } from "./support/chromium.mjs";
import { onButton, tapButton, tapPixel, tapWall, usePhone } from "./support/fingers.mjs";
import { pressKey } from "./support/keys.mjs";
import { clickButton, clickPixel } from "./support/mouse.mjs";
import { middleOf, pickedBucket, summary } from "./support/page.mjs";
import { firstPage, visit } from "./support/visits.mjs";
import { landing, lob } from "./support/wall.mjs";

// Waits long enough for any balloon to land, and for the next press to be a fresh one.
async function slowDoubleClick(tab, first, second = first) {
  const place = await middleOf(tab, first);
  await clickPixel(tab, place);
  await sleep(600);
  await clickPixel(tab, second === first ? place : await middleOf(tab, second), 2);
  await sleep(1000);
  return place;
}

async function tryClicks(tab) {
  console.log("The second half of a slow double click doesn't wipe the wall.");
  await lob(tab, "Red", [150, 120]);
  await slowDoubleClick(tab, "Start over", "Wipe it");
  assert.equal(await summary(tab), "Wall 1, 1 used, asks about wiping");

  console.log("Nor does it throw at the wall behind either answer, or behind a card.");
  await slowDoubleClick(tab, "Keep painting");
  assert.equal(await summary(tab), "Wall 1, 1 used");
  await clickButton(tab, "Start over");
  await slowDoubleClick(tab, "Wipe it");
  assert.equal(await summary(tab), "Wall 1, 0 used");
  await clickButton(tab, "Choose a wall");
  const place = await slowDoubleClick(tab, "wall-6");
  assert.equal(await summary(tab), "Wall 6, 0 used");

  console.log("A fresh click there throws, and so does each of two slow ones on the wall itself.");
  for (const count of [1, 2]) {
    await clickPixel(tab, place, count);
    await landing(tab);
    assert.equal(await summary(tab), `Wall 6, ${count} used`);
  }
}

async function tryOtherPairs(tab, home) {
  console.log("A slow second half neither closes a dialog from outside, nor throws once it has.");
  await visit(tab, `${home}?wall=6`);
  await slowDoubleClick(tab, "Choose a wall");
  assert.equal(await summary(tab), "Wall 6, 2 used, Walls open");
  const outside = await middleOf(tab, "Start over");
  await clickPixel(tab, outside);
  await sleep(600);
  await clickPixel(tab, outside, 2);
  assert.equal(await summary(tab), "Wall 6, 2 used");

  console.log("A quick change of buckets counts, and so do keys straight after a double click.");
  await clickButton(tab, "Yellow");
  await clickPixel(tab, await middleOf(tab, "Green"), 2);
  assert.equal(await pickedBucket(tab), "Green");
  for (const count of [1, 2, 3]) await clickPixel(tab, outside, count);
  assert.equal(await summary(tab), "Wall 6, 2 used, asks about wiping");
  await pressKey(tab, "Enter");
  assert.equal(await summary(tab), "Wall 6, 2 used");
}

// Chromium can't be set to count taps this slow as double, so the script gives the count for it.
async function trySlowTap(tab, home) {
  console.log("A slow second tap on the wall behind a card lines up no aim.");
  await visit(tab, home);
  await tapButton(tab, "Choose a wall");
  await sleep(1000);
  await tapButton(tab, "wall-6");
  await sleep(1000);
  await tapWall(tab, [420, 240]);
  assert.equal(await summary(tab), "Wall 6, 0 used, an aim stands");
  await tab.run(() => {
    const counted = new MouseEvent("mousedown", { detail: 2, bubbles: true });
    document.querySelector("#scene").dispatchEvent(counted);
  });

  assert.equal(await summary(tab), "Wall 6, 0 used");
}

async function tryTaps(tab, home, query, wall) {
  await visit(tab, home + query);
  const place = await onButton(tab, "Choose a wall");

  // The dialog is slow to draw, and the quarter of a second only begins once it has been.
  await tapPixel(tab, place);
  const drawnAt = Date.now() / 1000;
  await sleep(250);
  await tapPixel(tab, place, drawnAt + 0.25);
  await sleep(1000);
  assert.equal(await summary(tab), `${wall}, 0 used, Walls open`);
  assert.equal(await tab.run(() => location.search), query);

  await tapButton(tab, "Surprise me");
  assert.match(await summary(tab), /^Surprise Wall \d+, 0 used$/);
  assert.equal(await tab.run(() => location.search), "");
}

await withBuiltSite(async (tab) => {
  console.log("A double tap on Choose a wall just opens it, and a fresh tap there works.");
  const home = await firstPage(tab);
  for (const size of [[360, 640], [390, 844], [844, 390]]) {
    await usePhone(tab, ...size);
    await tryTaps(tab, home, "?surprise=48213", "Surprise Wall 48213");
    await tryTaps(tab, home, "?wall=7", "Wall 7");
  }

  await trySlowTap(tab, home);
});

await withBuiltSite(async (tab) => {
  const home = await firstPage(tab);
  await tryClicks(tab);
  await tryOtherPairs(tab, home);
});
