.findings { display: flex; flex: 1; flex-direction: column; gap: 0.7rem; animation: appear 0.8s ease-out; }
@keyframes appear { from { opacity: 0; } }

h3 { font: italic 1.15rem var(--font-heading); }
ul { display: grid; gap: 0.55rem; margin: 0 0 auto; padding: 0; list-style: none; }
li { display: grid; margin: 0; line-height: 1.3; }
strong { color: var(--tint); font: 600 1rem var(--font-heading); }
small { color: var(--muted-foreground); font-size: 0.8rem; }
.measure { white-space: nowrap; }

.buttons { display: flex; flex-wrap: wrap; gap: 0.5rem; }
.buttons > button { flex: auto; }
.buttons > a { flex: 100%; }

/* As in notebook.css, the list gives way so that the buttons stay in sight. */
@media (min-height: 40rem) and (aspect-ratio > 4/5) {
  .findings { min-height: 0; }
  ul { overflow-y: auto; }
}
