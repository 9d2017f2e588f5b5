#!/usr/bin/env node
// Goes Back and Forward to pages that the browser has kept alive, which a page test can't.
import assert from "node:assert/strict";
import { setTimeout as sleep } from "node:timers/promises";
import { withBuiltSite } from "./support/chromium.mjs";
import { clickButton, clickWall } from "./support/mouse.mjs";
import { countOf, summary, textOf } from "./support/page.mjs";
import { blockStorage, firstPage, reload, travel, visit } from "./support/visits.mjs";
import { lob, lobAll, winningLobs } from "./support/wall.mjs";

async function revive(tab, step) {
  assert.ok(await travel(tab, step), "the browser didn't keep the page alive");
  return summary(tab);
}

await withBuiltSite(async (tab) => {
  console.log("Back shows the throws that were made on a later page.");
  const home = await firstPage(tab);
  await lobAll(tab, winningLobs.slice(0, 1));
  await visit(tab, `${home}?wall=7`);
  await clickButton(tab, "Keep painting");
  await lobAll(tab, winningLobs.slice(1, 4));
  assert.equal(await revive(tab, -1), "Wall 1, 4 used");
  await lob(tab, "Red", [740, 80]);
  await reload(tab);
  assert.equal(await summary(tab), "Wall 1, 5 used");
});

for (const [answer, after] of [
  ["Keep painting", "Wall 1, 2 used"],
  ["Wipe it", "Wall 7, 0 used"],
]) {
  await withBuiltSite(async (tab) => {
    console.log(`Back to a bare linked wall asks about newer paint, and takes ${answer}.`);
    const home = await firstPage(tab);
    await visit(tab, `${home}?wall=7`);
    await visit(tab, home);
    await lobAll(tab, winningLobs.slice(0, 2));
    assert.equal(await revive(tab, -1), "Wall 1, 2 used, asks about Wall 7");
    await clickButton(tab, answer);
    assert.equal(await summary(tab), after);
    await reload(tab);
    assert.equal(await summary(tab), after);
  });
}

await withBuiltSite(async (tab) => {
  console.log("Back to a wall that has since been won goes on to the next, with the score.");
  const home = await firstPage(tab);
  await lobAll(tab, winningLobs.slice(0, 1));
  await visit(tab, `${home}?wall=1`);
  await lobAll(tab, winningLobs.slice(1));
  assert.equal(await revive(tab, -1), "Wall 2, 0 used");
  await clickButton(tab, "Choose a wall");
  assert.equal(await countOf(tab, "#wall-1 .earned"), 2);
});

await withBuiltSite(async (tab) => {
  console.log("A page that comes back as it was left has the newer score, and doesn't spoil it.");
  const home = await firstPage(tab);
  await visit(tab, `${home}?wall=1`);
  await lobAll(tab, winningLobs);
  assert.equal(await revive(tab, -1), "Wall 1, 0 used");
  await clickButton(tab, "Choose a wall");
  assert.equal(await textOf(tab, "dialog hgroup p"), "2 of 36 stars");
  await clickButton(tab, "Close");
  await lobAll(tab, [winningLobs[0], winningLobs[0], ...winningLobs]);
  assert.equal(await summary(tab), "Wall 1, 8 used, What a wall!");
  assert.equal(await countOf(tab, ".verdict .earned"), 1);
  await clickButton(tab, "Choose a wall");
  assert.equal(await textOf(tab, "dialog hgroup p"), "2 of 36 stars");
});

await withBuiltSite(async (tab) => {
  console.log("A balloon that was left in the air doesn't land on newer paint.");
  const home = await firstPage(tab);
  await clickWall(tab, [740, 80]);
  await visit(tab, `${home}?wall=1`);
  await lobAll(tab, winningLobs.slice(0, 2));
  const painted = await summary(tab);
  await revive(tab, -1);
  await sleep(1000);
  assert.equal(await summary(tab), painted);
});

await withBuiltSite(async (tab) => {
  console.log("A question that comes back is asked afresh, and again after a reload.");
  const home = await firstPage(tab);
  await lob(tab, "Red", [150, 120]);
  await visit(tab, `${home}?wall=7`);
  await tab.run(() => document.querySelector(".question .danger").focus());
  await visit(tab, home);

  // This later page has the same link, and leaves it bare.
  await visit(tab, `${home}?wall=7`);
  await clickButton(tab, "Wipe it");
  assert.equal(await revive(tab, -1), "Wall 1, 0 used");
  await lobAll(tab, winningLobs.slice(0, 2));
  assert.equal(await revive(tab, -1), "Wall 1, 2 used, asks about Wall 7");
  assert.equal(await tab.run(() => document.activeElement.textContent), "Keep painting");
  await reload(tab);
  assert.equal(await summary(tab), "Wall 1, 2 used, asks about Wall 7");
});

await withBuiltSite(async (tab) => {
  console.log("With storage blocked, each page comes back with its own paint.");
  const home = await firstPage(tab);
  await visit(tab, `${home}?wall=7`, blockStorage);
  await lob(tab, "Red", [150, 120]);
  await visit(tab, home, blockStorage);
  await lobAll(tab, winningLobs.slice(0, 2));
  assert.equal(await revive(tab, -1), "Wall 7, 1 used");
  assert.equal(await revive(tab, 1), "Wall 1, 2 used");
});
