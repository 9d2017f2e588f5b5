@import "stet/look";

@palette { color: #17687a; gray: warm }

:root {
  --ink: #33262e;
  --paper: #fff9ee;
  --radius: 12px;
  --font-sans: ui-rounded, "Trebuchet MS", system-ui, sans-serif;
  --font-heading: "Cooper Black", Rockwell, Georgia, "DejaVu Serif", serif;
}

.game {
  display: grid;
  grid-template: "bar" auto "scene" minmax(0, 1fr) "tray" auto / minmax(0, 1fr);
  height: 100dvh;
  overflow: clip;
  color: var(--ink);
}

/* The scenery spills out of the picture's box, and lies behind the rest of the page. */
#scene {
  grid-area: scene;
  width: 100%;
  height: 100%;
  overflow: visible;
}
