// How the scripts find things on the page, and read it back.

export function drawn(tab) {
  return tab.run(() => new Promise((done) => requestAnimationFrame(() => setTimeout(done))));
}

// Returns the code that finds a button. A card is known by its id, as in "wall-6".
export function findButton(label) {
  const find = (label) =>
    [...document.querySelectorAll("button")].find(
      (it) => it.id === label || (it.ariaLabel ?? it.textContent) === label,
    );

  return `(${find})(${JSON.stringify(label)})`;
}

export async function middleOf(tab, label) {
  await tab.run(`() => ${findButton(label)}.scrollIntoView({ block: "nearest" })`);
  const box = await tab.run(`() => ${findButton(label)}.getBoundingClientRect().toJSON()`);
  return { x: box.x + box.width / 2, y: box.y + box.height / 2 };
}

// Where these places of the wall are in the window.
export function toPixels(tab, places) {
  return tab.run((places) => {
    const matrix = document.querySelector("#scene").getScreenCTM();
    return places.map(([x, y]) => new DOMPoint(x, y).matrixTransform(matrix).toJSON());
  }, places);
}

// The game in a line, as in "Wall 1, 2 used, asks about Wall 7".
export function summary(tab) {
  return tab.run(() => {
    const text = (selector) => document.querySelector(selector)?.textContent;
    const wallIn = (words) => words.match(/(Surprise )?Wall \d+/)?.[0] ?? "wiping";
    const dialog = document.querySelector("dialog:not(.question)");
    const parts = [
      wallIn(text("#wall-name")),
      text("#par").split(",")[0],
      text("#flying") !== undefined && "a balloon flies",
      text("#throw-buttons") && "an aim stands",
      text("#bad-link") && "a bad link",
      text(".verdict h2"),
      dialog && `${dialog.ariaLabel} open`,
      text(".question") && `asks about ${wallIn(text(".question"))}`,
      document.body.textContent.includes("Something went wrong") && "something went wrong",
    ];

    return parts.filter(Boolean).join(", ");
  });
}

// This is null if there's no such element.
export const textOf = (tab, selector) =>
  tab.run((it) => document.querySelector(it)?.textContent.trim() ?? null, selector);

export const countOf = (tab, selector) =>
  tab.run((it) => document.querySelectorAll(it).length, selector);

export const pickedBucket = (tab) =>
  tab.run(() => document.querySelector("[aria-pressed=true]").ariaLabel);
