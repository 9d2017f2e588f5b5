span { display: inline-flex; color: #a89c92; }
span :global(svg) { width: 1em; height: 1em; }
.earned { color: var(--ink); }
.earned :global(svg) { fill: var(--yellow); }
