.sight { fill: none; stroke-linecap: round; stroke-linejoin: round; }
.shade { fill: var(--paint); stroke: var(--paint); opacity: 0.4; }
.halo { stroke: white; stroke-width: 4.5; }
.rim { stroke: var(--ink); stroke-width: 2; stroke-dasharray: 5 6; }
.cross { stroke: var(--ink); stroke-width: 2.5; }
.trail { stroke: var(--ink); stroke-width: 4; stroke-dasharray: 0 13; opacity: 0.55; }
