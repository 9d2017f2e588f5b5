// A real mouse, or a pen. It clicks a button by its label, the wall by a place such as [150, 120],
// or the window by a pixel such as { x: 10, y: 20 }.
import { drawn, middleOf, toPixels } from "./page.mjs";

function send(tab, type, { x, y }, details) {
  const event = { type, x, y, button: "left", clickCount: 1, ...details };
  return tab.send("Input.dispatchMouseEvent", event);
}

// `clickCount` is 2 for a click that the device counts as a second half.
export async function clickPixel(tab, pixel, clickCount = 1) {
  await send(tab, "mousePressed", pixel, { clickCount });
  await send(tab, "mouseReleased", pixel, { clickCount });
  await drawn(tab);
}

export const clickButton = async (tab, label) => clickPixel(tab, await middleOf(tab, label));

// This leaves any balloon in the air.
export async function clickWall(tab, place) {
  await pressWall(tab, place);
  await letGoOverWall(tab, place);
}

// These are the parts of a drag. `pointerType` may be "pen".
const overWall = (type) => async (tab, place, pointerType = "mouse") =>
  send(tab, type, (await toPixels(tab, [place]))[0], { pointerType });

export const pressWall = overWall("mousePressed");
export const moveOverWall = overWall("mouseMoved");
export const letGoOverWall = overWall("mouseReleased");

export const moveAway = (tab) =>
  tab.send("Input.dispatchMouseEvent", { type: "mouseMoved", x: 1, y: 1 });
