@import "stet/look";

@palette { color: #e9b667; gray: cool }

:root {
  --river: #173c43;
}

body { background: var(--river); }
