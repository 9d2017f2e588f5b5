#!/usr/bin/env node
// Looks at the pixels of each bucket's dry paint, on a patch of each color.
import assert from "node:assert/strict";
import { withBuiltSite } from "./support/chromium.mjs";
import { firstPage } from "./support/visits.mjs";
import { distance, lob, pixelsAt } from "./support/wall.mjs";

const buckets = ["Red", "Yellow", "Green", "Blue"];

function colorOfBucket(name) {
  const brim = document.querySelector(`button[aria-label=${name}] .brim`);
  return getComputedStyle(brim).fill.match(/\d+/g).map(Number);
}

// The wall's texture is drawn over the paint, so this takes the lightest pixel near the place.
async function colorNear(tab, [x, y]) {
  const pixels = await pixelsAt(tab, [0, 2, 4, 6].map((step) => [x + step, y + step]));
  return pixels.sort((a, b) => Math.hypot(...b) - Math.hypot(...a))[0];
}

await withBuiltSite(async (tab) => {
  await firstPage(tab);

  // These lie along the top of the first patch, and each covers less of it than a whole lob does.
  for (const [i, bucket] of buckets.entries()) await lob(tab, bucket, [20 + 85 * i, 2]);
  for (const ground of buckets) {
    console.log(`${ground} patches show each paint in its bucket's color, and apart from the tint.`);
    await lob(tab, ground, [120, 200]);
    const classes = await tab.run(() => document.querySelector("#patch-0").getAttribute("class"));
    assert.match(classes, new RegExp(`paint-${ground.toLowerCase()}`));

    const tint = await colorNear(tab, [280, 180]);
    for (const [i, bucket] of buckets.entries()) {
      const paint = await colorNear(tab, [5 + 85 * i, 8]);
      const wanted = await tab.run(colorOfBucket, bucket);
      assert.ok(distance(paint, wanted) < 10, `${bucket} on ${ground} looks like ${paint}`);
      assert.ok(distance(paint, tint) > 90, `${bucket} is too like the tint of ${ground}`);
    }
  }
});
