.plaster-0 { --plaster: #f3ebdc; }
.plaster-1 { --plaster: #e7ddcb; }
.plaster-2 { --plaster: #dcd3c4; }

.patch { fill: var(--tint, var(--plaster)); }

.textures { fill: none; stroke: rgb(58 40 44 / 0.13); stroke-width: 1.4; stroke-linecap: round; }
.texture-0 { fill: url(#texture-0); }
.texture-1 { fill: url(#texture-1); }
.texture-2 { fill: url(#texture-2); }
.texture-3 { fill: url(#texture-3); }
.texture-4 { fill: url(#texture-4); }

.seam { stroke: var(--ink); stroke-width: 3.5; stroke-linejoin: round; }
