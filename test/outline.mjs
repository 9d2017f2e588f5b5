#!/usr/bin/env node
// Looks at the outline's pixels, since a shape can be on the page and still not show.
import assert from "node:assert/strict";
import { withBuiltSite } from "./support/chromium.mjs";
import { activateButton } from "./support/keys.mjs";
import { letGoOverWall, moveOverWall, pressWall } from "./support/mouse.mjs";
import { firstPage } from "./support/visits.mjs";
import { distance, lob, pixelsAt } from "./support/wall.mjs";

// A place on each part of the outline, and how far the part reaches to either side of it.
function findParts() {
  const find = (name, places) =>
    [...document.querySelectorAll(`.sight .${name}`)].flatMap((part) =>
      places(part).map(([{ x, y }, radius]) => ({ name, x, y, radius })),
    );

  const along = (path, share) => path.getPointAtLength(share * path.getTotalLength());
  const number = (part, name) => Number(part.getAttribute(name));
  return [
    ...find("rim", (it) => [0, 0.2, 0.4, 0.6, 0.8].map((share) => [along(it, share), 2])),
    ...find("drip", (it) => [[along(it, 1), number(it, "stroke-width") / 2]]),
    ...find("droplet", (it) => [[{ x: number(it, "cx"), y: number(it, "cy") }, number(it, "r")]]),
  ];
}

// Aims a streak and calls it off. Each part has to have plainly changed a pixel across its width.
async function expectStreakShows(tab, bucket, from, to) {
  await activateButton(tab, bucket);
  await pressWall(tab, from);
  await moveOverWall(tab, to);
  await tab.until(() => document.querySelector(".sight .drip") !== null);
  const parts = await tab.run(findParts);
  assert.equal(new Set(parts.map((it) => it.name)).size, 3);
  const steps = [-1, -0.5, 0, 0.5, 1];
  const places = parts.flatMap(({ x, y, radius }) => steps.map((it) => [x + it * (radius + 1), y]));
  const aimed = await pixelsAt(tab, places);

  await moveOverWall(tab, [0, 660]);
  await letGoOverWall(tab, [0, 660]);
  await tab.until(() => document.querySelector(".sight") === null);
  const changes = (await pixelsAt(tab, places)).map((pixel, i) => distance(pixel, aimed[i]));
  const unseen = parts.filter((_, i) =>
    changes.slice(i * steps.length, (i + 1) * steps.length).every((change) => change < 50),
  );

  assert.deepEqual(unseen, [], `${bucket} from ${from} hides: ${unseen.map((it) => it.name)}`);
}

await withBuiltSite(async (tab) => {
  await firstPage(tab);

  console.log("A red streak's drips show over a red patch.");
  await lob(tab, "Red", [150, 120]);
  await expectStreakShows(tab, "Red", [40, 40], [300, 60]);

  console.log("Each part of each color's outline shows on bare wall, on any patch and on paint.");
  const buckets = ["Yellow", "Green", "Blue", "Red"];
  for (const ground of buckets) {
    await expectStreakShows(tab, ground, [450, 60], [730, 80]);
    await lob(tab, ground, [150, 120]);
    for (const bucket of buckets) await expectStreakShows(tab, bucket, [40, 60], [300, 80]);
  }
});
