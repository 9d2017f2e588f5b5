#!/usr/bin/env node
// Zooms the page by finger, which a page test undoes as soon as the fingers lift.
import assert from "node:assert/strict";
import { withBuiltSite } from "./support/chromium.mjs";
import {
  gesture, onButton, onWall, pinch, tapButton, tapWall, usePhone, zoomOf,
} from "./support/fingers.mjs";
import { summary } from "./support/page.mjs";
import { firstPage, visit } from "./support/visits.mjs";
import { landing } from "./support/wall.mjs";

const outline = (tab) => tab.run(() => document.querySelector(".sight .rim").getAttribute("d"));

async function pressThrow(tab) {
  await tapButton(tab, "Throw");
  await landing(tab);
}

await withBuiltSite(async (tab) => {
  await usePhone(tab, 390, 844);
  await visit(tab, await firstPage(tab));
  await tapWall(tab, [150, 120]);
  await pressThrow(tab);

  console.log("A player who has zoomed in and brought the wall into view can pinch out on it.");
  const buckets = { x: 195, y: (await onButton(tab, "Red")).y };
  await pinch(tab, buckets, 110, 290);
  assert.ok((await zoomOf(tab)) > 2);
  await gesture(tab, [buckets], [{ x: 195, y: 840 }]);
  await pinch(tab, { x: 195, y: (await onWall(tab, [420, 400])).y }, 360, 40);
  assert.equal(await zoomOf(tab), 1);
  assert.equal(await summary(tab), "Wall 1, 1 used");

  console.log("An aim stands through a pinch in and out, and can then be thrown.");
  await tapWall(tab, [450, 350]);
  const [aimed, middle] = [await outline(tab), await onWall(tab, [420, 240])];
  await pinch(tab, middle, 110, 290);
  assert.ok((await zoomOf(tab)) > 2);
  await pinch(tab, middle, 360, 40);
  assert.equal(await zoomOf(tab), 1);
  assert.equal(await summary(tab), "Wall 1, 1 used, an aim stands");
  assert.equal(await outline(tab), aimed);
  await pressThrow(tab);
  assert.equal(await summary(tab), "Wall 1, 2 used");
});
