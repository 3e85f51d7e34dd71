#parade { animation: appear 1.6s ease-out; }
@keyframes appear { from { opacity: 0; } }

path { fill: none; stroke: var(--tint); stroke-linejoin: round; stroke-linecap: round; }

.glow { fill: var(--tint); fill-opacity: 0.25; stroke-width: 5; stroke-opacity: 0; transition: fill-opacity 0.6s, stroke-opacity 0.6s; }
.glow.lit { fill-opacity: 0.75; stroke-opacity: 0.16; }

.aura { stroke-width: 13; stroke-opacity: 0.13; }
.hide { fill: var(--tint); fill-opacity: 0.2; stroke: color-mix(in srgb, var(--tint) 55%, #fff); stroke-width: 2.4; }
.leg { fill: var(--tint); fill-opacity: 0.13; stroke-width: 1.7; stroke-opacity: 0.75; }
.paw { fill: var(--tint); fill-opacity: 0.25; stroke-width: 0.9; }
.paw.planted { fill: #fff; fill-opacity: 0.85; }
.backbone { stroke: #fff; stroke-width: 3.5; stroke-opacity: 0.5; stroke-dasharray: 3 8; }
.ribs { stroke: #fff; stroke-width: 1.6; stroke-opacity: 0.4; }
.detail { stroke-width: 2.2; stroke-opacity: 0.9; }
.eye { fill: #fff; }
