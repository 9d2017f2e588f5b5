// How the scripts open the page, leave it and come back.
import { drawn } from "./page.mjs";

// Waits for the page that a new browser opens, and returns its address.
export async function firstPage(tab) {
  await tab.until(() => document.querySelector(".patch") !== null);
  return tab.run(() => location.href);
}

// Returns whether the browser brought a page back as it was left, without loading it again.
async function arrive(tab, method, params) {
  await tab.run(() => {
    window.isLeft = true;
    addEventListener("pageshow", (event) => event.persisted && (window.isLeft = false));
  });

  await tab.send(method, params);
  const hasArrived = () => !window.isLeft && document.querySelector(".patch") !== null;

  // A question is lost if it's put just as the old page goes.
  await tab.until(hasArrived).catch(() => tab.until(hasArrived));
  await drawn(tab);
  return tab.run(() => window.isLeft === false);
}

// The `preparations` are functions that run in the page, before its own code.
export async function visit(tab, url, ...preparations) {
  await tab.send("Page.enable");
  const source = preparations.map((prepare) => `(${prepare})();`).join("");
  const { identifier } = await tab.send("Page.addScriptToEvaluateOnNewDocument", { source });
  await arrive(tab, "Page.navigate", { url });
  await tab.send("Page.removeScriptToEvaluateOnNewDocument", { identifier });
}

// This is a preparation.
export function blockStorage() {
  const block = () => {
    throw new DOMException("blocked", "SecurityError");
  };

  for (const name of ["localStorage", "sessionStorage"]) {
    Object.defineProperty(window, name, { get: block });
  }
}

export const reload = (tab) => arrive(tab, "Page.reload");

// A step of -1 is Back, and 1 is Forward.
export async function travel(tab, step) {
  const { currentIndex, entries } = await tab.send("Page.getNavigationHistory");
  return arrive(tab, "Page.navigateToHistoryEntry", { entryId: entries[currentIndex + step].id });
}

// Opens a wall of the tour that has had these throws, without the wait for each to fly. A throw is
// a bucket and a place, and then a sweep unless it's a lob.
export async function openPainted(tab, home, paint, wall = 1) {
  const throws = paint.map(([bucket, [x, y], [across, down] = [0, 0]]) => ({
    color: bucket.toLowerCase(),
    aim: { target: { x, y }, sweep: { x: across, y: down } },
  }));

  await tab.run((kept) => {
    localStorage.clear();
    localStorage.setItem("wall", JSON.stringify(kept));
  }, { stamp: 0, seed: wall, throws });

  await visit(tab, home);
}
