path { stroke-linejoin: round; stroke-linecap: round; }

.sheet, .handle { cursor: grab; }

.film { fill: var(--tint); fill-opacity: 0.1; stroke: #fff; stroke-opacity: 0.35; }
.chosen .film { fill: color-mix(in srgb, var(--tint) 45%, #fff); fill-opacity: 0.24; stroke-opacity: 0.9; stroke-width: 1.5; }
.fits:not(.chosen) .film { display: none; }

.course { fill: none; stroke: var(--ink); stroke-width: 1.5; stroke-dasharray: 1 7; opacity: 0.8; }

.foot { fill: var(--ink); stroke: var(--ink); stroke-width: 1.2; transition: fill-opacity 120ms; }
.foot.missing { fill: #fff; fill-opacity: 0.3; }
.foot.on_print { fill-opacity: 0.92; stroke: #fff; stroke-width: 0.9; }
.foot.hidden { fill-opacity: 0.1; stroke: var(--tint); stroke-width: 0.8; stroke-dasharray: 1.5 1.8; }
.fits:not(.chosen) .foot.on_print { stroke: var(--tint); stroke-width: 0.6; }

/* The stroke keeps its size on the screen, so a handle is wide enough for a finger at any zoom. */
.target { fill: transparent; stroke: transparent; stroke-width: 32px; vector-effect: non-scaling-stroke; }
.halo { fill: none; stroke: #fff; stroke-width: 8; }
.band { fill: none; stroke: var(--ink); stroke-width: 4; }
.knob { fill: var(--ink); stroke: #fff; stroke-width: 2.5; }
.arrows { fill: none; stroke: #fff; stroke-width: 1.6; }
.handle:hover .halo { stroke-width: 11; }
.handle:hover .knob { stroke-width: 4; }

text { fill: #fff; font-size: 15px; font-weight: 700; text-anchor: middle; dominant-baseline: central; }

/* This undoes the quarter turn that the slab has on a tall screen. */
@media (max-aspect-ratio: 4/5) { text { rotate: -90deg; } }
