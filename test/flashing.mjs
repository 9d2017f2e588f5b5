#!/usr/bin/env node
// Looks at the built page's pixels, since a page test can't see colors or animations.
// The first wall's patches lie like this:  0 2 4
//                                          1 3 5
import assert from "node:assert/strict";
import { withBuiltSite } from "./support/chromium.mjs";
import { activateButton } from "./support/keys.mjs";
import { moveOverWall } from "./support/mouse.mjs";
import { firstPage } from "./support/visits.mjs";
import { distance, lob, pixelsAt } from "./support/wall.mjs";

const borders = ["0-1", "0-2", "0-3", "1-3", "2-3", "2-4", "3-4", "3-5", "4-5"];

// A picture is taken at each of these times, in milliseconds. They're uneven, so that they can't
// all fall at the same point of a flash.
const moments = [0, 170, 480, 790];

const isWhite = (pixel) => pixel.every((channel) => channel > 230);
const isDark = (pixel) => pixel.every((channel) => channel < 90);

// Each border's edges, from the patches' own outlines. Those that end at a third patch are left
// out, since another border's line may lie over them.
async function findEdges(tab) {
  const outlines = await tab.run(() =>
    [...document.querySelectorAll(".patch")].map((patch) =>
      patch.getAttribute("d").slice(1, -1).split(" "),
    ),
  );

  const ownersOf = (corner) =>
    outlines.flatMap((outline, i) => (outline.includes(corner) ? [i] : [])).join("-");
  return borders.flatMap((border) => {
    const outline = outlines[parseInt(border)];
    return outline
      .map((corner, i) => [outline.at(i - 1), corner])
      .filter((ends) => ends.every((corner) => ownersOf(corner) === border))
      .map((ends) => ({ border, ends: ends.map((corner) => corner.split(",").map(Number)) }));
  });
}

// `frames` has the pixels along one edge, at each moment.
function describeEdge(frames) {
  const [first] = frames;
  const change = Math.max(...frames.flatMap((row) => row.map((it, i) => distance(it, first[i]))));
  if (change > 100) return "flashing";
  if (change > 10) return "faintly flashing";
  if (first.every(isDark)) return "plain";
  if (first.every(isWhite)) return "white";
  return first.some(isWhite) && first.some(isDark) ? "dashed" : "unclear";
}

// Every edge of each border has to look as `looks` says, or plain if it isn't named there.
async function expectBorders(tab, looks) {
  const samples = 20;
  const edges = await findEdges(tab);
  const places = edges.flatMap(({ ends: [from, to] }) =>
    Array.from({ length: samples }, (_, step) =>
      from.map((start, axis) => start + ((to[axis] - start) * step) / samples),
    ),
  );

  const frames = [];
  for (const moment of moments) frames.push(await pixelsAt(tab, places, moment));
  const seen = edges.map(({ border }, i) => {
    const look = describeEdge(frames.map((row) => row.slice(i * samples, (i + 1) * samples)));
    return `${border} is ${look}`;
  });

  const expected = borders.map((border) => `${border} is ${looks[border] ?? "plain"}`);
  assert.deepEqual([...new Set(seen)], expected);
}

function nameOfColor([red, green, blue]) {
  if (red > green + 60 && red > blue + 60) return "red";
  if (red > blue + 60 && green > blue + 60) return "yellow";
  if (green > red + 60 && green > blue) return "green";
  return blue > red + 60 ? "blue" : "bare";
}

// No splash of this game reaches these places, so they show each patch's own color.
async function expectPatches(tab, colors) {
  const places = [[20, 20], [20, 460], [400, 20], [450, 460], [820, 20], [820, 460]];
  assert.equal((await pixelsAt(tab, places)).map(nameOfColor).join(" "), colors);
}

// How the pixels at these places look, taken together.
async function lookAt(tab, places) {
  const frames = [];
  for (const moment of moments) frames.push(await pixelsAt(tab, places, moment));
  return describeEdge(frames);
}

// Places along each of these parts of the picture.
function placesOn(tab, selector) {
  return tab.run((it) => {
    const toWall = document.querySelector("#scene").getScreenCTM().inverse();
    return [...document.querySelectorAll(it)].flatMap((part) =>
      Array.from({ length: 40 }, (_, step) => {
        const point = part.getPointAtLength((part.getTotalLength() * (step + 0.5)) / 40);
        const { x, y } = point.matrixTransform(part.getScreenCTM()).matrixTransform(toWall);
        return [x, y];
      }),
    );
  }, selector);
}

function setMotion(tab, value) {
  const features = [{ name: "prefers-reduced-motion", value }];
  return tab.send("Emulation.setEmulatedMedia", { features });
}

await withBuiltSite(async (tab) => {
  await firstPage(tab);
  await setMotion(tab, "no-preference");

  console.log("A clashing border flashes from end to end, and no other does.");
  await lob(tab, "Red", [150, 310]);
  await expectPatches(tab, "red red bare bare bare bare");
  await expectBorders(tab, { "0-1": "flashing" });

  console.log("Two clashes both flash.");
  await lob(tab, "Blue", [720, 100]);
  await lob(tab, "Blue", [730, 360]);
  await expectBorders(tab, { "0-1": "flashing", "4-5": "flashing" });

  console.log("With reduced motion, they're dashed and still.");
  await setMotion(tab, "reduce");
  await expectBorders(tab, { "0-1": "dashed", "4-5": "dashed" });
  await setMotion(tab, "no-preference");

  console.log("A clash that's mended stops flashing.");
  await lob(tab, "Green", [150, 120]);
  await lob(tab, "Yellow", [450, 330]);
  await expectPatches(tab, "green red bare yellow blue blue");
  await expectBorders(tab, { "4-5": "flashing" });

  console.log("The forecast's marks show and keep still, and a clash that would be mended flashes.");
  await activateButton(tab, "Yellow");
  await moveOverWall(tab, [730, 360]);
  await tab.until(() => document.querySelectorAll("#will-mend-4-5, #will-clash-3-5").length === 2);
  assert.equal(await lookAt(tab, await placesOn(tab, ".clash .backing")), "flashing");
  assert.equal(await lookAt(tab, await placesOn(tab, ".will-clash .stroke")), "plain");
  assert.equal(await lookAt(tab, await placesOn(tab, ".will-mend .stroke")), "white");
  assert.equal(await lookAt(tab, await placesOn(tab, ".mark .stitches")), "dashed");
});
