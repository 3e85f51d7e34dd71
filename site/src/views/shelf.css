.shelf { width: min(54rem, 94vw); max-width: none; }

ul { margin: 0.8rem 0; padding: 0; list-style: none; }
.cards { display: grid; grid-template-columns: repeat(auto-fill, minmax(min(10.5rem, 45%), 1fr)); gap: 0.5rem; }
li { margin: 0; }

a { display: grid; align-content: start; justify-items: center; height: 100%; padding: 0.5rem; border: 1px solid transparent; border-radius: 0.6rem; background: var(--background); color: inherit; text-align: center; text-decoration: none; }
a:hover { background: var(--muted); }
a[aria-current] { border-color: var(--primary); }
strong { font: 600 1rem var(--font-heading); }
small { color: var(--muted-foreground); }
.solved { display: flex; align-items: center; gap: 0.25rem; color: var(--primary-text); }

h3 { margin: 1.2rem 0 0; font: 500 1.15rem var(--font-heading); }
.entries { max-height: min(16.5rem, 45dvh); margin: 0.5rem 0 0; overflow-y: auto; }
.entry { padding-bottom: 0.25rem; }
.entry a { display: flex; align-items: center; justify-content: space-between; gap: 0.5rem; min-height: 2.75rem; padding: 0 0.6rem; outline-offset: -2px; }
.entry strong { white-space: nowrap; }
.entry small { text-align: end; }

svg { width: 100%; }
.rock { fill: #c4a97f; }
.dots { stroke: #5e432a; stroke-width: 24; stroke-linecap: round; }
.water { fill: #2f6a6e; }
.gap { fill: #7a726a; }
