.mark { fill: none; stroke-linecap: round; stroke-linejoin: round; }

.tag { fill: white; stroke: white; stroke-width: 6; }
.stitches { stroke: var(--ink); stroke-width: 3; stroke-dasharray: 1; stroke-linecap: butt; }

/* A real clash is a dark band with white dashes. One to come is a white band between dark rails. */
.rails { stroke: var(--ink); stroke-width: 11; }
.hollow { stroke: white; stroke-width: 7; }

.edging { stroke: white; stroke-width: 14; }
.stroke { stroke: var(--ink); stroke-width: 6; }

/* A tick lies on a real clash, so it's light where that is dark. */
.will-mend .edging { stroke: var(--ink); }
.will-mend .stroke { stroke: white; stroke-width: 8; }
