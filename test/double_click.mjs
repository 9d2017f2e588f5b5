#!/usr/bin/env node
// Sends a slow double click, which a page test can't.
import assert from "node:assert/strict";
import { setTimeout as sleep } from "node:timers/promises";
import { withBuiltSite } from "./support/chromium.mjs";
import { lob } from "./support/wall.mjs";

async function click(tab, selector, clickCount) {
  await tab.until((it) => document.querySelector(it) !== null, selector);
  const place = await tab.run((it) => {
    const { x, y, width, height } = document.querySelector(it).getBoundingClientRect();
    return { x: x + width / 2, y: y + height / 2 };
  }, selector);

  for (const type of ["mousePressed", "mouseReleased"]) {
    await tab.send("Input.dispatchMouseEvent", { type, ...place, button: "left", clickCount });
  }

  await sleep(800);
}

await withBuiltSite(async (tab) => {
  const splashes = () => tab.run(() => document.querySelectorAll(".dry .splash").length);
  await tab.until(() => document.querySelectorAll(".patch").length === 6);
  await lob(tab, "Red", [150, 120]);
  await click(tab, "[aria-label='Start over']", 1);

  console.log("The second half of a slow double click doesn't wipe the wall.");
  await click(tab, ".question .danger", 2);
  assert.equal(await splashes(), 1);

  console.log("A fresh click does.");
  await click(tab, ".question .danger", 1);
  assert.equal(await splashes(), 0);
});
