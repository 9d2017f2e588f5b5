#!/usr/bin/env node
// Tries links in browsers that a page test can't stand in for.
import assert from "node:assert/strict";
import { withBuiltSite } from "./support/chromium.mjs";

async function click(tab, label) {
  const place = await tab.run((label) => {
    const button = [...document.querySelectorAll("button")].find(
      (it) => (it.ariaLabel ?? it.textContent) === label,
    );

    button.scrollIntoView({ block: "nearest" });
    const { x, y, width, height } = button.getBoundingClientRect();
    return { x: x + width / 2, y: y + height / 2 };
  }, label);

  for (const type of ["mousePressed", "mouseReleased"]) {
    await tab.send("Input.dispatchMouseEvent", { type, ...place, button: "left", clickCount: 1 });
  }
}

// `prepare` runs before the page's own code.
async function visit(tab, url, prepare = () => {}) {
  const source = `(${prepare})()`;
  const { identifier } = await tab.send("Page.addScriptToEvaluateOnNewDocument", { source });
  await tab.run(() => (window.isLeft = true));
  await tab.send("Page.navigate", { url });
  await tab.until(() => !window.isLeft && document.querySelector(".patch") !== null);
  await tab.send("Page.removeScriptToEvaluateOnNewDocument", { identifier });
}

// Returns what the page says of it.
async function copyLink(tab) {
  await click(tab, "Choose a wall");
  await tab.until(() => document.querySelector("#copy-status") !== null);
  await click(tab, "Copy link to this wall");
  await tab.until(() => document.querySelector("#copy-status").textContent !== "");
  return tab.run(() => document.querySelector("#copy-status").textContent);
}

async function tryCopying(tab, home) {
  console.log("The link that's copied is the page's own address, path and all.");
  await visit(tab, `${home}index.html?from=chat&surprise=48213#top`, () => {
    navigator.clipboard.writeText = async (text) => void (window.copied = text);
  });

  assert.equal(await copyLink(tab), "Link copied");
  assert.equal(await tab.run(() => window.copied), `${home}index.html?surprise=48213`);

  console.log("A phone that refuses to copy shows the whole link, selected.");
  const phone = { width: 360, height: 640, deviceScaleFactor: 1, mobile: true };
  await tab.send("Emulation.setDeviceMetricsOverride", phone);
  const refusals = [
    () => (navigator.clipboard.writeText = () => Promise.reject(new Error("not allowed"))),
    // With no clipboard, the page tries the older command.
    () => {
      delete Navigator.prototype.clipboard;
      document.execCommand = () => false;
    },
  ];

  for (const refuse of refusals) {
    await visit(tab, home, refuse);
    assert.equal(await copyLink(tab), "Copy this link:");
    const shown = await tab.run(() => {
      const field = document.activeElement;
      const { left, top, right, bottom } = field.getBoundingClientRect();
      return {
        selected: field.value.slice(field.selectionStart, field.selectionEnd),
        isInView: left >= 0 && top >= 0 && right <= innerWidth && bottom <= innerHeight,
        isCutOff: field.scrollWidth > field.clientWidth || field.scrollHeight > field.clientHeight,
      };
    });

    assert.deepEqual(shown, { selected: `${home}?wall=1`, isInView: true, isCutOff: false });
  }
}

await withBuiltSite(async (tab) => {
  await tab.send("Page.enable");
  await tab.until(() => document.querySelector(".patch") !== null);
  const home = await tab.run(() => location.href);
  await tryCopying(tab, home);
});
