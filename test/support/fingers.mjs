// Fingers on a phone. A place is in the screen's own pixels, however the page is zoomed.
import { setTimeout as sleep } from "node:timers/promises";
import { drawn, middleOf, toPixels } from "./page.mjs";

export async function usePhone(tab, width, height) {
  const phone = { width, height, deviceScaleFactor: 1, mobile: true };
  await tab.send("Emulation.setDeviceMetricsOverride", phone);
  await tab.send("Emulation.setTouchEmulationEnabled", { enabled: true, maxTouchPoints: 5 });
}

export const zoomOf = (tab) => tab.run(() => visualViewport.scale);

function underZoom(tab, place) {
  return tab.run(({ x, y }) => {
    const { offsetLeft, offsetTop, scale } = visualViewport;
    return { x: (x - offsetLeft) * scale, y: (y - offsetTop) * scale };
  }, place);
}

export const onWall = async (tab, place) => underZoom(tab, (await toPixels(tab, [place]))[0]);
export const onButton = async (tab, label) => underZoom(tab, await middleOf(tab, label));

// `places` has every finger that's down. Chromium multiplies them by the zoom.
export async function touch(tab, type, places, timestamp) {
  const zoom = await zoomOf(tab);
  const touchPoints = places.map(({ x, y }, id) => ({ id, x: x / zoom, y: y / zoom }));
  await tab.send("Input.dispatchTouchEvent", { type, touchPoints, timestamp });
  await drawn(tab);
}

// `timestamp` is when the device says that it happened, so a slow machine's tap is as quick as any.
export async function tapPixel(tab, place, timestamp = Date.now() / 1000) {
  await touch(tab, "touchStart", [place], timestamp);
  await touch(tab, "touchEnd", [], timestamp + 0.02);
}

export const tapButton = async (tab, label) => tapPixel(tab, await onButton(tab, label));

export const tapWall = async (tab, place, timestamp) =>
  tapPixel(tab, await onWall(tab, place), timestamp);

// Moves the fingers that are down, in a straight line.
export async function glide(tab, from, to, steps = 8) {
  for (let step = 1; step <= steps; step++) {
    const between = (a, b) => a + ((b - a) * step) / steps;
    const places = from.map(({ x, y }, i) => ({ x: between(x, to[i].x), y: between(y, to[i].y) }));
    await touch(tab, "touchMove", places);
  }
}

// The fingers rest before they lift, so the page doesn't coast on.
export async function lift(tab) {
  await sleep(120);
  await touch(tab, "touchEnd", []);
}

// One finger drags, or two pinch. They come down one after the other, as real ones do.
export async function gesture(tab, from, to) {
  for (let n = 1; n <= from.length; n++) await touch(tab, "touchStart", from.slice(0, n));
  await glide(tab, from, to);
  await lift(tab);
}

export const apart = ({ x, y }, gap) => [{ x: x - gap / 2, y }, { x: x + gap / 2, y }];

export function pinch(tab, middle, from, to) {
  return gesture(tab, apart(middle, from), apart(middle, to));
}
