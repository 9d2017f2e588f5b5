.water { fill: var(--water); }
.depths { fill: url(#depths); }
stop { stop-color: var(--water); }

.trough, .glint, .wake { fill: none; stroke-linecap: round; }
.trough { stroke: var(--water); stroke-width: 6; stroke-dasharray: 120 50 60 90 170 70; }
.glint { stroke: #bfe8e8; stroke-width: 2; stroke-dasharray: 36 210 14 300; opacity: 0.7; }
.wake { stroke: #bfe8e8; stroke-width: 2; }

.duck { animation: paddle 150s -60s linear infinite; }
.feathers, .beak { fill: var(--paper); stroke: var(--ink); stroke-width: 2; stroke-linejoin: round; }
.beak { fill: #f59b2d; }

.quay { fill: url(#cobbles); }
.mortar { fill: #4a3e45; }
.cobble { stroke: #51444b; stroke-width: 15; stroke-linecap: round; }
.curb { fill: #8b7d79; stroke: var(--ink); stroke-width: 2.5; }

@keyframes paddle { from { translate: -800px; } to { translate: 1400px; } }
