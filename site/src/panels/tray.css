.tray {
  grid-area: tray;
  z-index: 1;
  display: grid;
  grid-template: "supply buckets tally" "hint hint hint" / minmax(0, 19rem) auto minmax(0, 19rem);
  gap: 0.35rem 1.5rem;
  align-items: center;
  justify-content: center;
  padding: 0 0.75rem 0.6rem;
}

/* It keeps its room when the game ends, so that the wall stays where it is. */
.packed-up { visibility: hidden; }

/* The words shrink with the window, since a count that wrapped would crowd the coverage out. */
.panel {
  display: grid;
  align-content: space-between;
  height: 5rem;
  padding: 0.45rem 0.75rem;
  font-size: min(1em, 1.42vw);
}

.panel p { display: flex; flex-wrap: wrap; gap: 0 0.5rem; justify-content: space-between; margin: 0; }
.supply { grid-area: supply; }
.panel.supply p { display: grid; line-height: 1.3; }
.tally { grid-area: tally; }
.alarm { color: var(--alarm); font-weight: bold; }

.rack { display: flex; gap: 2px; align-items: center; height: 1.4rem; }

.balloon {
  flex: 0 1 1rem;
  aspect-ratio: 4 / 5;
  border-radius: 50% 50% 50% 50% / 42% 42% 58% 58%;
  background: var(--paint);
  transition: background 0.2s, scale 0.3s;
}

.balloon.spent { background: #d9cfc0; scale: 0.5; }

.buckets { grid-area: buckets; display: flex; gap: 0.4rem; justify-content: center; }
.bucket { width: 4.75rem; height: auto; padding: 0.2rem; border-radius: 1rem; transition: scale 0.15s; }
.bucket svg { display: block; width: 100%; height: auto; }
.bucket[aria-pressed="false"] { scale: 0.86; }
.bucket[aria-pressed="false"]:hover { scale: 0.94; }
.bucket[aria-pressed="true"] { background: var(--paper); box-shadow: 0 0 0 3px var(--paint); }

.handle, .pail, .brim { stroke: var(--ink); stroke-width: 2.5; stroke-linejoin: round; }
.handle { fill: none; }
.pail { fill: #cfd6da; }
.spill, .brim { fill: var(--paint); }
