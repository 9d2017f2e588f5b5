// The keyboard.
import { drawn, findButton } from "./page.mjs";

const details = { Enter: { text: "\r" }, Escape: { windowsVirtualKeyCode: 27 } };

export async function pressKey(tab, key) {
  for (const type of ["keyDown", "keyUp"]) {
    await tab.send("Input.dispatchKeyEvent", { type, key, ...details[key] });
  }
}

// This presses a button as a key would, so it's never half of a double click. It suits the steps
// that only lead up to what a script is about.
export async function activateButton(tab, label) {
  await tab.run(`() => ${findButton(label)}.click()`);
  await drawn(tab);
}
