#!/usr/bin/env node
// Draws pinches all over the screen, whatever it shows. Each has to zoom and do nothing else, so
// the page's usual size, and with it every control, is never more than a few pinches away.
import assert from "node:assert/strict";
import { withBuiltSite } from "./support/chromium.mjs";
import { drawFrom } from "./support/draw.mjs";
import {
  apart, gesture, glide, lift, onWall, tapButton, tapWall, touch, usePhone, zoomOf,
} from "./support/fingers.mjs";
import { summary } from "./support/page.mjs";
import { firstPage, openPainted } from "./support/visits.mjs";
import { distance, lob, winningLobs } from "./support/wall.mjs";

const draw = drawFrom(Number(process.env.SEED ?? 1));
const press = (label) => (tab) => tapButton(tab, label);
const lineUp = (tab) => tapWall(tab, [450, 350]);

// Each has what `summary` says of it, and how many rounds of pinches it gets.
const screens = [
  ["5 used", 2, () => {}],
  ["an aim stands", 3, lineUp],
  ["Walls open", 1, press("Choose a wall")],
  ["Rules open", 1, press("How to play")],
  ["asks about wiping", 1, press("Start over")],
  ["What a wall!", 1, (tab) => lob(tab, ...winningLobs[5])],
];

// The top left corner of the outline, on the wall.
function outlinePlace(tab) {
  return tab.run(() => {
    const box = document.querySelector(".sight .rim")?.getBBox();
    return box ? [box.x, box.y] : null;
  });
}

// Either finger may come down first, and it may have slid some way before the other joins it.
async function pinchSomewhere(tab, [width, height], from, to) {
  const middle = { x: draw.between(165, width - 165), y: draw.between(35, height - 35) };
  const [start, end] = [apart(middle, from), apart(middle, to)];
  if (draw.oneOf([true, false])) for (const fingers of [start, end]) fingers.reverse();
  const early = { x: start[0].x, y: start[0].y + draw.oneOf([0, 0, -30, 30]) };
  await touch(tab, "touchStart", [early]);
  await glide(tab, [early], [start[0]], 2);
  await touch(tab, "touchStart", start);
  await glide(tab, start, end, 5);
  await lift(tab);
  return `a pinch at ${middle.x.toFixed()}, ${middle.y.toFixed()}`;
}

async function zoomInAndOut(tab, size) {
  const game = async () => [await summary(tab), await outlinePlace(tab)];
  const before = await game();
  async function expectZoom(sign, from, to) {
    const zoom = await zoomOf(tab);
    const pinch = await pinchSomewhere(tab, size, from, to);
    const where = `${pinch} of ${size.join(" by ")}, on "${before[0]}",`;
    assert.equal(Math.sign((await zoomOf(tab)) - zoom), sign, `${where} didn't zoom`);
    assert.deepEqual(await game(), before, `${where} changed the game or the aim`);
  }

  for (let n = draw.oneOf([1, 2]); n > 0; n--) await expectZoom(1, 130, 320);
  while ((await zoomOf(tab)) > 1) await expectZoom(-1, 320, 60);
}

async function aimWhileZoomed(tab, size) {
  const place = [draw.between(100, 740), draw.between(100, 380)];
  await tapWall(tab, place);
  const expected = await outlinePlace(tab);
  await tapButton(tab, "Call it off");
  const { x, y } = await onWall(tab, place);
  const middle = { x: Math.min(Math.max(x, 145), size[0] - 145), y };
  await gesture(tab, apart(middle, 130), apart(middle, 280));
  assert.ok((await zoomOf(tab)) > 1.5);
  await tapWall(tab, place);
  assert.ok(distance(await outlinePlace(tab), expected) < 2, `a tap at ${place} aimed elsewhere`);
  await gesture(tab, apart(middle, 280), apart(middle, 40));
  assert.equal(await zoomOf(tab), 1);
}

await withBuiltSite(async (tab) => {
  const home = await firstPage(tab);
  for (const size of [[360, 640], [844, 390]]) {
    await usePhone(tab, ...size);
    for (const [words, rounds, bringUp] of screens) {
      await openPainted(tab, home, winningLobs.slice(0, 5));
      await bringUp(tab);
      assert.ok((await summary(tab)).includes(words));
      for (let n = 0; n < rounds; n++) await zoomInAndOut(tab, size);
    }

    await openPainted(tab, home, []);
    for (let n = 0; n < 2; n++) await aimWhileZoomed(tab, size);
  }
});
