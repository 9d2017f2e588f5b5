#!/usr/bin/env node
// Aims with a pen, and in a window that loses the focus, which a page test can't.
import assert from "node:assert/strict";
import { withBuiltSite } from "./support/chromium.mjs";
import { tapButton, tapWall, usePhone } from "./support/fingers.mjs";
import { letGoOverWall, moveOverWall, pressWall } from "./support/mouse.mjs";
import { drawn, summary, textOf } from "./support/page.mjs";
import { firstPage, visit } from "./support/visits.mjs";
import { landing } from "./support/wall.mjs";

// A headless window never really loses the focus, so the page is only told that it has.
async function loseFocus(tab) {
  await tab.run(() => dispatchEvent(new FocusEvent("blur")));
  await drawn(tab);
}

await withBuiltSite(async (tab) => {
  console.log("A pen's drag is forecast, and throws as the pen is lifted.");
  await firstPage(tab);
  await pressWall(tab, [300, 40], "pen");
  await moveOverWall(tab, [580, 40], "pen");
  await drawn(tab);
  assert.equal(await textOf(tab, "#forecast"), "After this throw: 3 of 6 painted, 2 clashes");
  await letGoOverWall(tab, [580, 40], "pen");
  assert.equal(await textOf(tab, "#throw-buttons"), null);
  await landing(tab);
  assert.equal(await summary(tab), "Wall 1, 1 used");
  assert.equal(await textOf(tab, "#painted"), "3 of 6 painted");
  assert.equal(await textOf(tab, "#clashes"), "2 clashes");
});

await withBuiltSite(async (tab) => {
  console.log("A mouse's drag ends as the window loses the focus, and throws nothing.");
  await firstPage(tab);
  await pressWall(tab, [300, 40]);
  await moveOverWall(tab, [380, 40]);
  await drawn(tab);
  assert.match(await textOf(tab, "#hint"), /^A slanting arc/);
  assert.equal(await textOf(tab, "#forecast"), "After this throw: 2 of 6 painted, 1 clash");
  await loseFocus(tab);
  assert.equal(await textOf(tab, "#forecast"), null);
  await letGoOverWall(tab, [380, 40]);
  await drawn(tab);
  assert.equal(await summary(tab), "Wall 1, 0 used");
});

await withBuiltSite(async (tab) => {
  console.log("A finger's aim still stands after the window has lost the focus.");
  await usePhone(tab, 390, 844);
  await visit(tab, await firstPage(tab));
  await tapWall(tab, [520, 400]);
  await loseFocus(tab);
  assert.equal(await summary(tab), "Wall 1, 0 used, an aim stands");
  assert.equal(await textOf(tab, "#forecast"), "After this throw: 2 of 6 painted, 1 clash");
  await tapButton(tab, "Throw");
  await landing(tab);
  assert.equal(await summary(tab), "Wall 1, 1 used");
  assert.equal(await textOf(tab, "#clashes"), "1 clash");
});
