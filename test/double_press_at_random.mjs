#!/usr/bin/env node
// Presses each kind of button and card twice, by mouse and by finger, in a window and at a place
// that are drawn at random. The second half has to leave all as the first left it.
import assert from "node:assert/strict";
import { setTimeout as sleep } from "node:timers/promises";
import { withBuiltSite } from "./support/chromium.mjs";
import { refuseCopying } from "./support/copying.mjs";
import { drawFrom } from "./support/draw.mjs";
import { tapPixel, tapWall, usePhone } from "./support/fingers.mjs";
import { activateButton } from "./support/keys.mjs";
import { clickPixel } from "./support/mouse.mjs";
import { pickedBucket, summary } from "./support/page.mjs";
import { blockStorage, firstPage, openPainted, visit } from "./support/visits.mjs";
import { lob, winningLobs } from "./support/wall.mjs";

const seed = Number(process.env.SEED ?? 1);
const sizes = [[320, 256], [360, 640], [390, 844], [568, 320], [844, 390], [1280, 800]];
const now = () => Date.now() / 1000;

// `first` is when the first half was. A mouse's pair is too slow for any timer to catch, so only
// the device's count tells.
const devices = {
  mouse: {
    pressFirst: (tab, place) => clickPixel(tab, place),
    pressSecond: (tab, place) => sleep(700).then(() => clickPixel(tab, place, 2)),
  },
  finger: {
    pressFirst: tapPixel,
    pressSecond: (tab, place, first) => tapPixel(tab, place, first + 0.25),
  },
};

// Each screen has the buttons to try on it, and the steps that lead there.
function screensOf(tab, home) {
  const painted = (lobs) => () => openPainted(tab, home, lobs);
  const linked = (prepare) => async () => {
    await tab.run(() => {
      try { localStorage.clear(); } catch { /* It's blocked on this page. */ }
    });

    await visit(tab, `${home}?surprise=48213`, prepare);
  };

  const pressing = (label) => () => activateButton(tab, label);

  // This tap is dated early, so that the next one isn't counted as its second half.
  const lineUp = () => tapWall(tab, [420, 40], now() - 3);
  const lastLob = () => lob(tab, ...winningLobs[5]);
  const oneLob = painted(winningLobs.slice(0, 1));
  return [
    [".tools button, .bucket:first-child", oneLob],
    ["#throw-buttons button", oneLob, lineUp],
    [".question button", oneLob, pressing("Start over")],
    ["dialog button", oneLob, pressing("How to play")],
    ["#wall-1, #wall-5, dialog header button", oneLob, pressing("Choose a wall")],
    [".verdict button", painted(winningLobs.slice(0, 5)), lastLob],
    [".verdict button", painted(Array(9).fill(winningLobs[0])), lastLob],
    [".row button, li:nth-child(3n) button", linked(refuseCopying), pressing("Choose a wall")],

    // This is the notice that nothing could be saved, which may cover Throw.
    ["button:not(main *)", linked(blockStorage), lineUp, pressing("Turn sound off")],
  ];
}

async function state(tab) {
  // A balloon is spent as it's thrown, so its landing is no change.
  const landed = (_, used) => `${Number(used) + 1} used`;
  const game = (await summary(tab)).replace(/(\d+) used, a balloon flies/, landed);
  const rest = await tab.run(() => [
    location.search,
    document.querySelector("[aria-label^='Turn sound']").ariaLabel,
    document.querySelector(".verdict button")?.textContent,
    document.querySelector("dialog :focus")?.textContent,
    document.querySelector("#copy-status")?.textContent === "",
  ]);

  return [game, await pickedBucket(tab), ...rest];
}

async function pressTwice(tab, device, draw, selector, index, size) {
  const { label, count, box } = await tab.run((selector, index) => {
    const buttons = document.querySelectorAll(selector);
    const button = buttons[index];
    button.scrollIntoView({ block: "nearest" });
    window.wasPressed = false;
    button.addEventListener("click", () => (window.wasPressed = true));
    const box = button.getBoundingClientRect().toJSON();
    return { label: button.ariaLabel ?? button.textContent, count: buttons.length, box };
  }, selector, index);

  const place = {
    x: draw.between(box.left + 8, box.right - 8),
    y: draw.between(box.top + 8, box.bottom - 8),
  };

  const what = `"${label}" by ${device} at ${size.join(" by ")}`;
  const firstAt = now();
  await devices[device].pressFirst(tab, place, firstAt);
  assert.ok(await tab.run(() => window.wasPressed), `the first half missed ${what}`);
  const afterFirst = await state(tab);
  const nearby = { x: place.x + draw.between(-3, 3), y: place.y + draw.between(-3, 3) };
  await devices[device].pressSecond(tab, nearby, firstAt);
  const afterSecond = await state(tab);
  const change = `"${afterFirst}" to "${afterSecond}"`;
  assert.deepEqual(afterSecond, afterFirst, `the second half on ${what} went from ${change}`);
  return count;
}

async function tryDevice(tab, device, draw) {
  const home = await firstPage(tab);
  let pairs = 0;
  for (const [selector, ...steps] of screensOf(tab, home)) {
    for (let index = 0, count = 1; index < count; index++, pairs++) {
      const size = draw.oneOf(sizes);
      await usePhone(tab, ...size);
      for (const step of steps) await step();
      count = await pressTwice(tab, device, draw, selector, index, size);
    }
  }

  console.log(`${pairs} double presses by ${device} each did just what one would.`);
}

// Each browser is closed before a failure in the other is reported.
const results = await Promise.allSettled(
  Object.keys(devices).map((device, i) =>
    withBuiltSite((tab) => tryDevice(tab, device, drawFrom(2 * seed + i))),
  ),
);

for (const { reason } of results) assert.ifError(reason);
