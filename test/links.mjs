#!/usr/bin/env node
// Tries links in browsers that a page test can't stand in for.
import assert from "node:assert/strict";
import { withBuiltSite } from "./support/chromium.mjs";
import { catchCopy, click, firstPage, reload, summary, visit } from "./support/page.mjs";
import { lob, lobAll, mouse, winningLobs } from "./support/wall.mjs";

// Returns what the page says of it.
async function copyLink(tab) {
  await click(tab, "Choose a wall");
  await tab.until(() => document.querySelector("#copy-status") !== null);
  await click(tab, "Copy link to this wall");
  await tab.until(() => document.querySelector("#copy-status").textContent !== "");
  return tab.run(() => document.querySelector("#copy-status").textContent);
}

async function tryCopying(tab, home) {
  console.log("The link that's copied is the page's own address, path and all.");
  await visit(tab, `${home}index.html?from=chat&surprise=48213#top`, catchCopy);
  assert.equal(await copyLink(tab), "Link copied");
  assert.equal(await tab.run(() => window.copied), `${home}index.html?surprise=48213`);

  console.log("A phone that refuses to copy shows the whole link, selected.");
  const phone = { width: 360, height: 640, deviceScaleFactor: 1, mobile: true };
  await tab.send("Emulation.setDeviceMetricsOverride", phone);
  const refusals = [
    () => (navigator.clipboard.writeText = () => Promise.reject(new Error("not allowed"))),
    // With no clipboard, the page tries the older command.
    () => {
      delete Navigator.prototype.clipboard;
      document.execCommand = () => false;
    },
  ];

  for (const refuse of refusals) {
    await visit(tab, home, refuse);
    assert.equal(await copyLink(tab), "Copy this link:");
    const shown = await tab.run(() => {
      const field = document.activeElement;
      const { left, top, right, bottom } = field.getBoundingClientRect();
      return {
        selected: field.value.slice(field.selectionStart, field.selectionEnd),
        isInView: left >= 0 && top >= 0 && right <= innerWidth && bottom <= innerHeight,
        isCutOff: field.scrollWidth > field.clientWidth || field.scrollHeight > field.clientHeight,
      };
    });

    assert.deepEqual(shown, { selected: `${home}?wall=1`, isInView: true, isCutOff: false });
  }
}

// The outlines of the patches and of a lob's splash, and the colors that it leaves.
async function playOneLob(tab) {
  await lob(tab, "Red", [420, 240]);
  return tab.run(() =>
    [...document.querySelectorAll(".patch, .dry .body")].map((it) => [
      it.getAttribute("class"),
      it.getAttribute("d"),
    ]),
  );
}

async function tryOtherBrowser(tab, home) {
  console.log("A link plays the same with storage blocked, and with other sines and powers.");
  await visit(tab, `${home}?surprise=48213`);
  const usual = await playOneLob(tab);
  assert.equal(usual.length, 21);
  await visit(tab, `${home}?surprise=48213`, () => {
    // Browsers may round these differently, so a wall mustn't depend on them at all.
    const inexact = /^(a?(sin|cos|tan)|exp|log|pow|cbrt|hypot)/;
    for (const name of Object.getOwnPropertyNames(Math)) {
      if (inexact.test(name)) Math[name] = () => NaN;
    }

    const block = () => {
      throw new DOMException("blocked", "SecurityError");
    };

    for (const name of ["localStorage", "sessionStorage"]) {
      Object.defineProperty(window, name, { get: block });
    }
  });

  assert.deepEqual(await playOneLob(tab), usual);
}

// A browser closes a dialog in another way if the page hasn't been touched yet.
async function tryFirstEscape(tab, home) {
  console.log("Esc, as the first key on the page, turns a link down and keeps the paint.");
  await visit(tab, `${home}?wall=7`);
  await tab.until(() => document.querySelector(".question")?.open);
  for (const type of ["keyDown", "keyUp"]) {
    await tab.send("Input.dispatchKeyEvent", { type, key: "Escape", windowsVirtualKeyCode: 27 });
  }

  await tab.until(() => document.querySelector(".question") === null);
  assert.equal(await tab.run(() => location.href), home);
  assert.equal(await tab.run(() => document.querySelectorAll(".dry .splash").length), 1);
}

async function tryPassword(tab, home) {
  console.log("With a name and password in the address, Next wall goes on, and neither is copied.");
  const guarded = home.replace("//", "//me:pw@");
  await visit(tab, `${guarded}?wall=1`);
  await lobAll(tab, winningLobs);
  await click(tab, "Next wall");
  assert.equal(await summary(tab), "Wall 2, 0 used");
  await reload(tab);
  assert.equal(await summary(tab), "Wall 2, 0 used");
  await tab.run(catchCopy);
  assert.equal(await copyLink(tab), "Link copied");
  assert.equal(await tab.run(() => window.copied), `${home}?wall=2`);

  console.log("A bad link there doesn't stop a throw.");
  await tab.run(() => localStorage.clear());
  await visit(tab, `${guarded}?wall=13`);
  assert.equal(await summary(tab), "Wall 1, 0 used, a bad link");
  for (const type of ["mousePressed", "mouseReleased"]) await mouse(tab, type, [150, 120]);
  await tab.until(() => document.querySelector("#flying") === null);
  assert.equal(await summary(tab), "Wall 1, 1 used");
}

await withBuiltSite(async (tab) => {
  const home = await firstPage(tab);
  await tryOtherBrowser(tab, home);
  await tryFirstEscape(tab, home);
  await tab.run(() => localStorage.clear());
  await tryCopying(tab, home);
});

await withBuiltSite(async (tab) => tryPassword(tab, await firstPage(tab)));
