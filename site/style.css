@import "stet/look";
@import "./layouts.css";

@palette { color: #17687a; gray: warm }

:root {
  --ink: #33262e;
  --paper: #fff9ee;
  --water: #2c8494;
  --alarm: #c00d62;
  --red: #e0322f;
  --yellow: #ffb805;
  --green: #0f9960;
  --blue: #2559d9;
  --radius: 12px;
  --font-sans: ui-rounded, "Trebuchet MS", system-ui, sans-serif;
  --font-heading: "Cooper Black", Rockwell, Georgia, "DejaVu Serif", serif;
}

.paint-red { --paint: var(--red); --tint: #f67c6f; --on-paint: white; }
.paint-yellow { --paint: var(--yellow); --tint: #ffe385; --on-paint: var(--ink); }
.paint-green { --paint: var(--green); --tint: #69d2a0; --on-paint: white; }
.paint-blue { --paint: var(--blue); --tint: #76a4f7; --on-paint: white; }

/* The scene always gets 216 by 174 pixels, in which the wall is just over 200 wide. */
.game {
  display: grid;
  grid-template: "bar" auto "scene" minmax(174px, 1fr) "tray" auto / minmax(0, 1fr);
  min-height: 100dvh;
  overflow: clip;
  color: var(--ink);
  -webkit-tap-highlight-color: transparent;
}

/* The scenery spills out of the picture's box, and lies behind the rest of the page. One finger on
   it aims, but two have to zoom, since it may be all that a zoomed page shows. */
#scene {
  grid-area: scene;
  width: 100%;
  height: 100%;
  contain: size;
  overflow: visible;
  touch-action: pinch-zoom;
  user-select: none;
}

#scene * { pointer-events: none; }

/* A finger can slide a standing aim from any bare part of the quay, even between the controls. */
.has-standing-aim .tray { pointer-events: none; }
.has-standing-aim .tray :is(button, .panel), .has-standing-aim #scene .quay { pointer-events: auto; }

/* The wall's frame lights up for the keyboard's focus, in place of a box round the whole picture. */
#scene:focus { outline: none; }
#scene:focus-visible { --frame: var(--paper); }

/* This has the scene's own box, and lets every press through to it. */
.over-scene { grid-area: scene; position: relative; container-type: size; pointer-events: none; }

/* A line of words by the wall. over_scene.stet gives the camera's numbers, in the world's units.
   The words keep a gap from the wall, at distances that are measured from the scene's middle. */
.over-scene p {
  --unit: min(100cqw / var(--view-width), 100cqh / var(--view-height));
  --wall-gap: 5;
  --above-wall: calc((var(--middle-to-wall-top) + var(--wall-gap)) * var(--unit));
  --below-wall: calc((var(--middle-to-wall-foot) + var(--wall-gap)) * var(--unit));
  position: absolute;
  inset-inline: 0.25rem;
  width: fit-content;
  margin: 0 auto;
  padding: 0.05em 0.6em;
  border: 2px solid var(--ink);
  border-radius: 0.8em;
  background: var(--paper);
  font-size: clamp(min(0.75rem, 3.8cqw), 18 * var(--unit), 1.1rem);
  line-height: 1.25;
  text-align: center;
  text-wrap: balance;
}

.panel {
  border: 2px solid var(--ink);
  border-radius: var(--radius);
  background: var(--paper);
  box-shadow: 0 3px 0 rgb(51 38 46 / 0.35);
}

.sheet-of-paper {
  width: 54rem;
  max-width: calc(100vw - 1rem);
  max-height: calc(100dvh - 1rem);
  border: 2px solid var(--ink);
  background: var(--paper);
}

.sheet-of-paper.question { width: 24rem; }

.sheet-of-paper header {
  display: flex;
  flex-wrap: wrap;
  gap: 0.5rem;
  align-items: center;
  justify-content: space-between;
}

.sheet-of-paper h2 { margin: 0; font-family: var(--font-heading); font-size: 1.4rem; }

/* Without its flashing, a clash still stands out as a thick, dashed line. */
@media (prefers-reduced-motion: reduce) {
  .game * { animation: none !important; transition: none !important; }
}
