.legend { display: grid; gap: 0.5rem; padding: 0; font-size: 0.85rem; line-height: 1.35; list-style: none; }
.legend li { display: flex; align-items: center; gap: 0.7rem; margin: 0; }
svg { flex: none; width: 2.3rem; border-radius: 0.4rem; background: #c9ae84; }
path { stroke: #c92a24; stroke-width: 1.2; stroke-linejoin: round; }
.on_print { fill: #c92a24; stroke: #fff; }
.missing { fill: #fff5; }
.hidden { fill: none; stroke: #ff9484; stroke-dasharray: 1.5 1.8; }
svg:has(.hidden) { background: #2f6a6e; }
