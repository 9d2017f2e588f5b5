.lessons { display: grid; grid-template-columns: repeat(auto-fit, minmax(clamp(9rem, 21%, 11rem), 1fr)); gap: 1rem; }

figure { margin: 0; }
svg { width: 100%; height: auto; border: 2px solid var(--ink); border-radius: 6px; background: #ece2d0; }
h3 { margin: 0.4rem 0 0.15rem; color: var(--ink); font-size: 1em; }
.pane { fill: var(--tint); }
path.pane { stroke: var(--ink); stroke-width: 4; }
.outline { fill: none; stroke: var(--paint); stroke-width: 4; stroke-dasharray: 7 6; }
.key { fill: var(--paint); }
text { fill: white; font-size: 30px; font-weight: bold; text-anchor: middle; }
.canal { fill: var(--water); }
.arrow { fill: none; stroke: var(--ink); stroke-width: 6; stroke-linecap: round; }
.on-canal { stroke: white; }

.keyboard { padding-top: 0.75rem; border-top: 1px solid var(--border); }
.keyboard :global(dl) { display: block; columns: 10.5rem; column-gap: 1.75rem; font-size: 0.85em; }

@media (hover: none) and (pointer: coarse) {
  .keyboard { display: none; }
}
