/* The page's layouts. Each panel's own sheet gives its look in the wide one, which has the top bar,
   the scene and the tray one above another. The others are here, and each adds to those above it:

     stacked tray     The buckets have a row of their own.
     narrow window    Throw and Call it off leave the canal for the tray.
     short window     The controls move to a column beside the wall.
     narrow column    That column has little room.
     small scene      The forecast takes two lines.

   Each selector begins with .game, so that it outranks the panel's own. A change of size that only
   one panel needs is in that panel's sheet. */

/* Stacked tray */
@media (max-width: 54rem), (max-height: 32rem) {
  .game .tray {
    grid-template: "buckets buckets" "supply tally" "hint hint" / minmax(0, 19rem) minmax(0, 19rem);
    gap: 0.5rem;
  }

  .game .tray .panel { height: 5.2rem; padding: 0.35rem 0.5rem; font-size: min(0.85rem, 3.8vw); line-height: 1.3; }
  .game .tally p { display: grid; }
  .game #par { font-size: min(1em, 3.4vw); }
  .game .rack { gap: 1px; }
  .game .bucket { flex: 0 1 4.5rem; min-width: 0; }
  .game #hint { height: 3.75em; font-size: 0.8rem; }
}

/* Narrow window. The canal is too small to share, so the buttons stand at either end of the hint. */
@media (max-width: 54rem) {
  .game #throw-buttons { grid-area: tray; padding: 0 0.75rem 0.75rem; }
  .game #hint.between-buttons { margin-inline: 5.5rem; }
}

/* Short window. The wall stays in view, and the controls scroll if they must. */
@media (max-height: 32rem) and (orientation: landscape), (max-height: 29.5rem) {
  main.game { grid-template: "scene bar" auto "scene tray" 1fr / minmax(216px, 1fr) minmax(0, 16rem); }
  .game #scene, .game .over-scene { position: sticky; top: 0; height: 100dvh; }
  .game::before { content: ""; grid-area: 1 / 2 / 3 / 3; z-index: 1; background: #4a3e45; }

  .game > header { gap: 0.25rem; padding: 0.3rem 0.5rem 0.5rem; }
  .game h1 { padding-bottom: 0.3rem; color: var(--paper); font-size: 1rem; }
  .game #wall-name { color: var(--paper); font-size: 0.75rem; }

  .game .tray {
    grid-template: "buckets" "supply" "tally" "hint" / minmax(0, 1fr);
    gap: 0.3rem;
    align-content: end;
    padding-bottom: 0.2rem;
  }

  .game .tray .panel { height: 3.5rem; padding-block: 0.15rem; font-size: 0.75rem; }
  .game .tally p { display: flex; }
  .game #par { font-size: 1em; }
  .game .rack { height: 1rem; }
  .game .balloon { flex-basis: 0.8rem; }
  .game .buckets { margin-bottom: 0.25rem; }

  /* Throw and Call it off go back to the canal, so the words on a bad link move to the sky. */
  .game #throw-buttons { grid-area: scene; position: sticky; bottom: 0; padding: 0 0.4rem 0.3rem; }
  .game #throw-buttons button { height: min(2.75rem, 15dvh); min-height: 0; }
  .game #hint.between-buttons { margin-inline: 0; }

  .game #bad-link {
    top: max(0px, 50% - var(--above-wall) - 1.75em);
    padding-block: 0;
    border-width: 1px;
    line-height: 1.1;
  }
}

/* Narrow column */
@media (max-width: 29.5rem) and (max-height: 29.5rem) {
  .game > header { padding: 0.2rem; text-align: center; }
  .game h1 { font-size: 0.6rem; line-height: 1.2; }
  .game #wall-name { font-size: 0.65rem; line-height: 1.2; }
  .game .tools { display: grid; grid-template-columns: auto auto; gap: 0.25rem; }
  .game .tools button { width: 2.25rem; min-width: 0; height: 2.25rem; min-height: 0; }

  /* The tray has room for its longest words, since a page that got shorter would scroll the buckets. */
  .game .tray { align-content: start; min-height: clamp(19rem, 58rem - 155vw, 28rem); padding: 0.25rem; }
  .game .buckets { display: grid; grid-template-columns: repeat(2, minmax(0, 3rem)); gap: 0.2rem; }
  .game .bucket { width: auto; padding: 0.1rem; border-radius: 0.6rem; }
  .game .tray .panel { height: auto; padding-inline: 0.25rem; font-size: 0.7rem; }
  .game #hint { height: auto; font-size: 0.7rem; }

  .game .verdict { place-self: start stretch; margin: 0.25rem; padding: 0.25rem; font-size: 0.7rem; }
  .game .verdict .stars { font-size: 1.3rem; }
  .game .verdict h2 { font-size: 0.8rem; }
  .game .verdict hgroup p { font-size: inherit; }
  .game .verdict .row { flex-direction: column; align-items: stretch; align-self: stretch; }
  .game .verdict button { height: auto; padding-inline: 0.25rem; font-size: inherit; white-space: normal; }
}

/* Small scene. Two lines would hide the canal, so the forecast moves to the sky, and the words on a
   bad link take its place. */
@container (max-width: 16.5rem) {
  .game .over-scene p { font-size: 0.7rem; }
  .game #forecast { top: auto; bottom: calc(50% + var(--above-wall)); }
  .game #bad-link { top: calc(50% + var(--below-wall)); }
}
