/* It's blue, since a hint's ring is white and a shared print's is black. */
.chalked { fill: none; stroke: #9fdcff; stroke-linejoin: round; stroke-linecap: round; }
.dip { stroke: #000; stroke-width: 1.6; stroke-linejoin: round; }
