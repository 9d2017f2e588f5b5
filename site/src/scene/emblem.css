circle { fill: var(--paint); stroke: var(--paper); stroke-width: 2.5; }
path { fill: var(--on-paint); }
