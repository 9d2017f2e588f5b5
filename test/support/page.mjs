// How the scripts get about the page, press its buttons and read it back.

// Returns whether the browser brought a page back as it was left, without loading it again.
async function arrive(tab, method, params) {
  await tab.run(() => {
    window.isLeft = true;
    addEventListener("pageshow", (event) => event.persisted && (window.isLeft = false));
  });

  await tab.send(method, params);
  const hasArrived = () => !window.isLeft && document.querySelector(".patch") !== null;

  // A question is lost if it's put just as the old page goes.
  await tab.until(hasArrived).catch(() => tab.until(hasArrived));
  await drawn(tab);
  return tab.run(() => window.isLeft === false);
}

export function drawn(tab) {
  return tab.run(() => new Promise((done) => requestAnimationFrame(() => setTimeout(done))));
}

// `prepare` runs before the page's own code.
export async function visit(tab, url, prepare = () => {}) {
  await tab.send("Page.enable");
  const source = `(${prepare})()`;
  const { identifier } = await tab.send("Page.addScriptToEvaluateOnNewDocument", { source });
  await arrive(tab, "Page.navigate", { url });
  await tab.send("Page.removeScriptToEvaluateOnNewDocument", { identifier });
}

// This is for `visit` to prepare a page with.
export function blockStorage() {
  const block = () => {
    throw new DOMException("blocked", "SecurityError");
  };

  for (const name of ["localStorage", "sessionStorage"]) {
    Object.defineProperty(window, name, { get: block });
  }
}

// From now on, what the page copies goes to `window.copied`.
export function catchCopy() {
  navigator.clipboard.writeText = async (text) => void (window.copied = text);
}

export const reload = (tab) => arrive(tab, "Page.reload");

// A step of -1 is Back, and 1 is Forward.
export async function travel(tab, step) {
  const { currentIndex, entries } = await tab.send("Page.getNavigationHistory");
  return arrive(tab, "Page.navigateToHistoryEntry", { entryId: entries[currentIndex + step].id });
}

// Returns the page's own address.
export async function firstPage(tab) {
  await tab.until(() => document.querySelector(".patch") !== null);
  return tab.run(() => location.href);
}

// Returns the code that finds a button. A card is known by its id, as in "wall-6".
function button(label) {
  const find = (label) =>
    [...document.querySelectorAll("button")].find(
      (it) => it.id === label || (it.ariaLabel ?? it.textContent) === label,
    );

  return `(${find})(${JSON.stringify(label)})`;
}

export async function middleOf(tab, label) {
  await tab.run(`() => ${button(label)}.scrollIntoView({ block: "nearest" })`);
  const box = await tab.run(`() => ${button(label)}.getBoundingClientRect().toJSON()`);
  return { x: box.x + box.width / 2, y: box.y + box.height / 2 };
}

// This presses a button as a key would, so it's never half of a double click.
export async function choose(tab, label) {
  await tab.run(`() => ${button(label)}.click()`);
  await drawn(tab);
}

// `timestamp` is when the device says that it happened, in seconds.
export async function clickAt(tab, place, clickCount = 1, timestamp) {
  for (const type of ["mousePressed", "mouseReleased"]) {
    const event = { type, ...place, button: "left", clickCount, timestamp };
    await tab.send("Input.dispatchMouseEvent", event);
  }

  await drawn(tab);
}

export const click = async (tab, label) => clickAt(tab, await middleOf(tab, label));

// The game in a line, as in "Wall 1, 2 used, asks about Wall 7".
export function summary(tab) {
  return tab.run(() => {
    const text = (selector) => document.querySelector(selector)?.textContent;
    const wallIn = (words) => words.match(/(Surprise )?Wall \d+/)?.[0] ?? "wiping";
    const dialog = document.querySelector("dialog:not(.question)");
    const parts = [
      wallIn(text("#wall-name")),
      text("#par").split(",")[0],
      text("#flying") !== undefined && "a balloon flies",
      text("#throw-buttons") && "an aim stands",
      text("#bad-link") && "a bad link",
      text(".verdict h2"),
      dialog && `${dialog.ariaLabel} open`,
      text(".question") && `asks about ${wallIn(text(".question"))}`,
      document.body.textContent.includes("Something went wrong") && "something went wrong",
    ];

    return parts.filter(Boolean).join(", ");
  });
}

// This is null if there's no such element.
export const textOf = (tab, selector) =>
  tab.run((it) => document.querySelector(it)?.textContent.trim() ?? null, selector);

export const starsOn = (tab, card) =>
  tab.run((id) => document.querySelectorAll(`#${id} .earned`).length, card);

// Opens a game of the first wall that has had these lobs, without the wait for each to fly.
export async function openPainted(tab, home, lobs) {
  const throws = lobs.map(([bucket, [x, y]]) => ({
    color: bucket.toLowerCase(),
    aim: { target: { x, y }, sweep: { x: 0, y: 0 } },
  }));

  await tab.run((kept) => {
    localStorage.clear();
    localStorage.setItem("wall", JSON.stringify(kept));
  }, { stamp: 0, seed: 1, throws });

  await visit(tab, home);
}
