// Copying the open wall's link.
import assert from "node:assert/strict";
import { clickButton } from "./mouse.mjs";
import { textOf } from "./page.mjs";

// Returns what the page says of it.
export async function tryToCopyLink(tab) {
  await clickButton(tab, "Choose a wall");
  await tab.until(() => document.querySelector("#copy-status") !== null);
  await clickButton(tab, "Copy link to this wall");
  await tab.until(() => document.querySelector("#copy-status").textContent !== "");
  return textOf(tab, "#copy-status");
}

// Returns what reaches the clipboard.
export async function copiedLink(tab) {
  await tab.run(() => {
    navigator.clipboard.writeText = async (text) => void (window.copied = text);
  });

  assert.equal(await tryToCopyLink(tab), "Link copied");
  return tab.run(() => window.copied);
}

// This is a preparation for `visit`.
export function refuseCopying() {
  navigator.clipboard.writeText = () => Promise.reject(new Error("not allowed"));
}
