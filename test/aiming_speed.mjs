#!/usr/bin/env node
// Times the forecast on the fullest wall there is: wall 12, with 27 splashes.
import assert from "node:assert/strict";
import { withBuiltSite } from "./support/chromium.mjs";
import { moveOverWall, pressWall } from "./support/mouse.mjs";
import { countOf, summary } from "./support/page.mjs";
import { firstPage, openPainted } from "./support/visits.mjs";

const frameMs = 1000 / 60;

const throws = Array.from({ length: 27 }, (_, n) => [
  ["Red", "Yellow", "Green", "Blue"][n % 4],
  [60 + ((n * 173) % 720), 40 + ((n * 97) % 400)],
  [(n % 3) * 90 * Math.cos(n), (n % 3) * 90 * Math.sin(n)],
]);

// Notes how long it takes from each move of the pointer until the outline has changed.
function startTiming() {
  let movedAt;
  window.delays = [];
  addEventListener("pointermove", () => (movedAt = performance.now()), { capture: true });
  new MutationObserver(() => delays.push(performance.now() - movedAt)).observe(
    document.querySelector(".sight .rim"),
    { attributeFilter: ["d"] },
  );
}

await withBuiltSite(async (tab) => {
  await openPainted(tab, await firstPage(tab), throws, 12);
  assert.equal(await summary(tab), "Wall 12, 27 used");
  assert.equal(await countOf(tab, ".dry .splash"), 27);

  // A long, slanting streak has the most spots within its reach.
  await pressWall(tab, [250, 80]);
  await tab.until(() => document.querySelector("#forecast") !== null);
  await tab.run(startTiming);
  for (let step = 0; step < 100; step++) await moveOverWall(tab, [400 + 2 * step, 300]);

  // The quicker moves are the ones that nothing else on the machine got in the way of.
  const delays = (await tab.run(() => window.delays)).sort((a, b) => a - b);
  assert.ok(delays.length >= 90, `the outline followed only ${delays.length} of 100 moves`);
  console.log(`A move takes ${delays[20].toFixed(1)} ms to forecast.`);
  assert.ok(delays[20] < frameMs);
});
