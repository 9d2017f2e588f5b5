// Painting the wall, and looking at its pixels.
import { activateButton } from "./keys.mjs";
import { clickWall, moveAway } from "./mouse.mjs";
import { countOf, toPixels } from "./page.mjs";

// These six win the first wall, with two stars.
export const winningLobs = [
  ["Red", [150, 120]],
  ["Blue", [150, 420]],
  ["Blue", [450, 80]],
  ["Yellow", [450, 350]],
  ["Red", [740, 80]],
  ["Green", [730, 400]],
];

// Waits until no balloon is in the air.
export const landing = (tab) => tab.until(() => document.querySelector("#flying") === null);

export async function lob(tab, bucket, place) {
  const landed = await countOf(tab, ".dry .splash");
  await activateButton(tab, bucket);
  await clickWall(tab, place);

  // The pointer leaves the wall, so that the aim's outline hides nothing.
  await moveAway(tab);
  await tab.until((count) => document.querySelectorAll(".dry .splash").length > count, landed);
}

export async function lobAll(tab, lobs) {
  for (const [bucket, place] of lobs) await lob(tab, bucket, place);
}

export const distance = (a, b) => Math.hypot(...a.map((part, i) => part - b[i]));

// The pixels at these places of the wall, once every animation that ends has ended. The others are
// wound to `moment` by hand, so a slow machine sees the same as a fast one.
export async function pixelsAt(tab, places, moment = 0) {
  await tab.run((moment) => {
    for (const animation of document.getAnimations()) {
      if (animation.playState !== "running") continue;
      if (animation.effect.getComputedTiming().endTime < Infinity) animation.finish();
      else Object.assign(animation, { playbackRate: 0, currentTime: moment });
    }
  }, moment);

  const { data } = await tab.send("Page.captureScreenshot");
  const readPixels = async (png, points) => {
    const bytes = Uint8Array.from(atob(png), (letter) => letter.charCodeAt(0));
    const picture = await createImageBitmap(new Blob([bytes]));
    const pen = new OffscreenCanvas(picture.width, picture.height).getContext("2d");
    pen.drawImage(picture, 0, 0);
    return points.map(({ x, y }) => [...pen.getImageData(x, y, 1, 1).data.slice(0, 3)]);
  };

  return tab.run(readPixels, data, await toPixels(tab, places));
}
