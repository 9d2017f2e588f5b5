#!/usr/bin/env node
// Reads the color of the words that warn the player, which a page test can't.
import assert from "node:assert/strict";
import { withBuiltSite } from "./support/chromium.mjs";
import { textOf } from "./support/page.mjs";
import { firstPage, visit } from "./support/visits.mjs";
import { lob } from "./support/wall.mjs";

const ink = "rgb(51, 38, 46)";
const alarm = "rgb(192, 13, 98)";

const colorOf = (tab, selector) =>
  tab.run((it) => getComputedStyle(document.querySelector(it)).color, selector);

await withBuiltSite(async (tab) => {
  console.log("The count of balloons takes the alarm's color once three are left.");
  const home = await firstPage(tab);
  for (let n = 0; n < 6; n++) await lob(tab, "Red", [150, 120]);
  assert.equal(await textOf(tab, "#balloons-left"), "4 balloons left");
  assert.equal(await colorOf(tab, "#balloons-left"), ink);
  await lob(tab, "Red", [150, 120]);
  assert.equal(await textOf(tab, "#balloons-left"), "3 balloons left");
  assert.equal(await colorOf(tab, "#balloons-left"), alarm);

  console.log("The words on a bad link have that color too.");
  await visit(tab, `${home}?wall=13`);
  assert.equal(await colorOf(tab, "#bad-link"), alarm);
});
