.sight { fill: none; stroke-linecap: round; stroke-linejoin: round; }
.shade { fill: var(--tint); stroke: var(--tint); opacity: 0.48; }
.drip-halos { stroke: white; }
.drip { stroke: var(--paint); }
.halo { stroke: white; stroke-width: 6; }
.rim { stroke: var(--paint); stroke-width: 3; stroke-dasharray: 7 6; }
.cross { stroke: var(--ink); stroke-width: 2.5; }
.trail { stroke: var(--ink); stroke-width: 4; stroke-dasharray: 0 13; opacity: 0.55; }

/* The white edge lies under the fill, which is then just the droplet's size. */
.droplet { fill: var(--paint); stroke: white; stroke-width: 3; paint-order: stroke; }
