.plaster-0 { --plaster: #f3ebdc; }
.plaster-1 { --plaster: #e7ddcb; }
.plaster-2 { --plaster: #dcd3c4; }

.patch { fill: var(--tint, var(--plaster)); transition: fill 0.6s; }

.textures { fill: none; stroke: rgb(58 40 44 / 0.13); stroke-width: 1.4; stroke-linecap: round; }
.texture-0 { fill: url(#texture-0); }
.texture-1 { fill: url(#texture-1); }
.texture-2 { fill: url(#texture-2); }
.texture-3 { fill: url(#texture-3); }
.texture-4 { fill: url(#texture-4); }

.seam { stroke: var(--ink); stroke-width: 3.5; stroke-linejoin: round; }

/* Paint keeps its bucket's color, and dries with a darker rim that sets it off from any tint. */
.dry :global(.body) { stroke: color-mix(in oklab, var(--paint) 65%, var(--ink)); stroke-width: 1.5; }
.wet { opacity: 0; animation: dry-out 3s; }
.pinned { animation: pop 0.4s cubic-bezier(0.3, 1.8, 0.5, 1); }

/* On a finished wall, each patch's color comes to full strength. */
.finished .patch { fill: color-mix(in oklab, var(--paint) 70%, var(--tint)); transition-duration: 2s; }
.finished .dry { opacity: 0.22; transition: opacity 2s; }

.clash { fill: none; stroke-linecap: round; stroke-linejoin: round; }
.backing { stroke: var(--ink); stroke-width: 13; animation: flash 0.5s infinite alternate; }
.lamp { stroke: white; stroke-width: 6; stroke-dasharray: 6 12; }

@keyframes dry-out { 0%, 50% { opacity: 1; } }
@keyframes pop { from { scale: 0; } }
@keyframes flash { to { stroke: #ff1fb4; stroke-width: 16; } }
