.scenery { display: block; width: 100%; overflow: visible; }
path { stroke-linejoin: round; }

.shallows { fill: #3d7471; stroke: #3d7471; stroke-width: 56; opacity: 0.55; }
.lapping { fill: none; stroke: #a9d6cf; stroke-width: 26; opacity: 0.1; }
.thickness { fill: #4a3a29; stroke: #23302d; stroke-width: 3; }
.north { fill: #a9d6cf; opacity: 0.7; font: 20px var(--font-heading); text-anchor: middle; }
.rock { fill: #d9bd92; }
.rim { fill: none; stroke: #6e5638; stroke-width: 2; }
.damp { fill: #8d7550; stroke: #8d7550; stroke-width: 20; opacity: 0.6; }

.print { fill: #6d5033; }
.print.worn { fill: #7c5e3e; stroke: #7c5e3e; stroke-width: 2.6; }
.print.hollow { fill: #7c5e3e; }

.pool { fill: #2f6a6e; }
.glints { stroke: #bfe3dc; stroke-opacity: 0.45; stroke-width: 1.2; }
.ripple { fill: none; stroke: #bfe3dc; stroke-opacity: 0.3; stroke-width: 1.3; stroke-linecap: round; }
.broken { fill: #8f867c; }
