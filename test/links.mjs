#!/usr/bin/env node
// Tries links in browsers that a page test can't stand in for.
import assert from "node:assert/strict";
import { withBuiltSite } from "./support/chromium.mjs";
import { copiedLink, refuseCopying, tryToCopyLink } from "./support/copying.mjs";
import { pressKey } from "./support/keys.mjs";
import { clickButton, clickWall } from "./support/mouse.mjs";
import { countOf, summary } from "./support/page.mjs";
import { blockStorage, firstPage, reload, visit } from "./support/visits.mjs";
import { landing, lob, lobAll, winningLobs } from "./support/wall.mjs";

// With no clipboard, the page tries the older command.
function removeClipboard() {
  delete Navigator.prototype.clipboard;
  document.execCommand = () => false;
}

async function tryCopying(tab, home) {
  console.log("The link that's copied is the page's own address, path and all.");
  await visit(tab, `${home}index.html?from=chat&surprise=48213#top`);
  assert.equal(await copiedLink(tab), `${home}index.html?surprise=48213`);

  console.log("A phone that refuses to copy shows the whole link, selected.");
  const phone = { width: 360, height: 640, deviceScaleFactor: 1, mobile: true };
  await tab.send("Emulation.setDeviceMetricsOverride", phone);
  for (const refuse of [refuseCopying, removeClipboard]) {
    await visit(tab, home, refuse);
    assert.equal(await tryToCopyLink(tab), "Copy this link:");
    const shown = await tab.run(() => {
      const field = document.activeElement;
      const { left, top, right, bottom } = field.getBoundingClientRect();
      return {
        selected: field.value.slice(field.selectionStart, field.selectionEnd),
        isInView: left >= 0 && top >= 0 && right <= innerWidth && bottom <= innerHeight,
        isCutOff: field.scrollWidth > field.clientWidth || field.scrollHeight > field.clientHeight,
      };
    });

    assert.deepEqual(shown, { selected: `${home}?wall=1`, isInView: true, isCutOff: false });
  }
}

// The outlines of the patches and of a lob's splash, and the colors that it leaves.
async function playOneLob(tab) {
  await lob(tab, "Red", [420, 240]);
  return tab.run(() =>
    [...document.querySelectorAll(".patch, .dry .body")].map((it) => [
      it.getAttribute("class"),
      it.getAttribute("d"),
    ]),
  );
}

// Browsers may round these differently, so a wall mustn't depend on them at all.
function spoilInexactMath() {
  const inexact = /^(a?(sin|cos|tan)|exp|log|pow|cbrt|hypot)/;
  for (const name of Object.getOwnPropertyNames(Math)) {
    if (inexact.test(name)) Math[name] = () => NaN;
  }
}

async function tryOtherBrowser(tab, home) {
  console.log("A link plays the same with storage blocked, and with other sines and powers.");
  await visit(tab, `${home}?surprise=48213`);
  const usual = await playOneLob(tab);
  assert.equal(usual.length, 21);
  await visit(tab, `${home}?surprise=48213`, spoilInexactMath, blockStorage);
  assert.deepEqual(await playOneLob(tab), usual);
}

// A browser closes a dialog in another way if the page hasn't been touched yet.
async function tryFirstEscape(tab, home) {
  console.log("Esc, as the first key on the page, turns a link down and keeps the paint.");
  await visit(tab, `${home}?wall=7`);
  await tab.until(() => document.querySelector(".question")?.open);
  await pressKey(tab, "Escape");
  await tab.until(() => document.querySelector(".question") === null);
  assert.equal(await tab.run(() => location.href), home);
  assert.equal(await countOf(tab, ".dry .splash"), 1);
}

async function tryPassword(tab, home) {
  console.log("With a name and password in the address, Next wall goes on, and neither is copied.");
  const guarded = home.replace("//", "//me:pw@");
  await visit(tab, `${guarded}?wall=1`);
  await lobAll(tab, winningLobs);
  await clickButton(tab, "Next wall");
  assert.equal(await summary(tab), "Wall 2, 0 used");
  await reload(tab);
  assert.equal(await summary(tab), "Wall 2, 0 used");
  assert.equal(await copiedLink(tab), `${home}?wall=2`);

  console.log("A bad link there doesn't stop a throw.");
  await tab.run(() => localStorage.clear());
  await visit(tab, `${guarded}?wall=13`);
  assert.equal(await summary(tab), "Wall 1, 0 used, a bad link");
  await clickWall(tab, [150, 120]);
  await landing(tab);
  assert.equal(await summary(tab), "Wall 1, 1 used");
}

await withBuiltSite(async (tab) => {
  const home = await firstPage(tab);
  await tryOtherBrowser(tab, home);
  await tryFirstEscape(tab, home);
  await tab.run(() => localStorage.clear());
  await tryCopying(tab, home);
});

await withBuiltSite(async (tab) => tryPassword(tab, await firstPage(tab)));
