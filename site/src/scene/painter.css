.painter { transition: translate 0.18s ease-out; stroke-linecap: round; stroke-linejoin: round; }

.smock, .skin, .hair, .beret, .rubber { stroke: var(--ink); stroke-width: 2; }
.shadow { opacity: 0.3; }
.limb { fill: none; stroke: #211a24; stroke-width: 8; }
.smock { fill: var(--paper); }
.stripes { stroke: #2f3a5c; stroke-width: 3.5; stroke-linecap: butt; }
.skin { fill: #d99a6c; }
.hair { fill: #6b3a22; }
.beret, .rubber { fill: var(--paint); }
.shine { fill: none; stroke: white; stroke-width: 2.5; stroke-linecap: round; opacity: 0.7; }

.throwing-arm { transform-origin: 13px -66px; transition: rotate 0.15s; }
.throwing .throwing-arm { rotate: -35deg; }
.figure-lost .throwing-arm { rotate: 115deg; }
.figure-won { animation: jump 0.3s ease-out 12 alternate; }

@keyframes jump { to { translate: 0 -22px; } }
