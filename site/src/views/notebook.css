.notebook {
  display: flex;
  flex-direction: column;
  gap: 0.8rem;
  margin: 0 1rem 0.9rem 0;
  padding: 1.1rem;
  overflow-y: auto;
  border: 1px solid var(--border);
  border-radius: 0.8rem;
  background: var(--card);
}

hgroup { display: grid; gap: 0.15rem; }
hgroup p { font-size: 0.9rem; line-height: 1.4; }
.eyebrow { color: var(--primary-text); font-size: 0.72rem; letter-spacing: 0.14em; text-transform: uppercase; }
h2 { font-size: 1.65rem; font-weight: 500; letter-spacing: 0; }

.tally { display: grid; gap: 0.3rem; color: var(--muted-foreground); font-size: 0.9rem; }
.tally strong { color: var(--foreground); font-size: 1.3rem; font-variant-numeric: tabular-nums; }
progress { width: 100%; }

/* The question shares a row with the bar, since a laptop has no height to spare. */
.tally:has(#who-is-left) { grid-template-columns: minmax(0, 1fr) auto; align-items: center; gap: 0 0.6rem; }
.tally:has(#who-is-left) > * { margin: 0; }
#tally { grid-column: 1 / -1; }
#who-is-left { display: grid; align-items: center; min-height: 2rem; color: var(--foreground); outline: none; }
#who-is-left button { padding-inline: 0.55rem; }

/* The least height keeps the list still while the words change. */
.advice { flex: none; min-height: 4.4rem; font: italic 1rem/1.35 var(--font-heading); }

.laid { display: grid; align-content: start; gap: 0.1rem; flex: 1; margin: 0 -0.4rem; padding: 0; list-style: none; outline: none; }
li { display: flex; align-items: center; margin: 0; border-radius: 0.5rem; }
li:has([aria-pressed="true"]) { background: color-mix(in srgb, var(--tint) 16%, transparent); }
li > .plain { display: flex; flex: 1; align-items: center; gap: 0.45rem; padding: 0.35rem 0 0.35rem 0.4rem; background: none; white-space: nowrap; }
li strong { font-size: 0.88rem; font-weight: 500; }
li small { margin-inline-start: auto; color: var(--muted-foreground); font-size: 0.74rem; line-height: 1.05; text-align: end; white-space: normal; text-wrap: balance; }

.primer { display: grid; gap: 0.7rem; padding-top: 0.8rem; border-top: 1px solid var(--border); color: var(--muted-foreground); }
.primer > p { color: var(--foreground); font-size: 0.9rem; line-height: 1.4; }

.mark { display: grid; place-items: center; flex: none; width: 1rem; height: 1rem; border: 1.5px solid var(--tint); border-radius: 50%; color: var(--card); font-size: 0.65rem; }
.sound .mark { background: var(--tint); }

/* Beside the slab, a long list scrolls by itself, so that the buttons under it stay in sight. */
@media (min-height: 40rem) and (aspect-ratio > 4/5) {
  .laid:has(li) { min-height: 3.4rem; overflow-y: auto; }
  li > button { outline-offset: -2px; }
}

/* On a laptop, this leaves room for a row for each animal. */
@media (max-height: 50rem) and (aspect-ratio > 4/5) {
  .notebook { gap: 0.45rem; padding-block: 0.8rem; }
  h2 { font-size: 1.35rem; }
  .tally p { margin: 0; }
  progress { margin-bottom: 0.3rem; }
  .advice { margin: 0; font-size: 0.92rem; line-height: 1.25; }
  .laid { gap: 0; }
  li > .plain { padding-block: 0.2rem; }
}

/* On a phone that's on its side, the chalk has to show without scrolling. */
@media (max-height: 34rem) {
  .notebook { padding-top: 0.6rem; }
  .notebook > :global(.chalk-box) { order: -1; }
}

/* Under the slab, only the top of the notebook shows, so the chalk and what to do next come first. */
@media (max-aspect-ratio: 4/5) {
  .notebook { gap: 0.5rem; margin: 0 0.5rem 0.5rem; padding: 0.4rem 0.7rem 1rem; }
  .advice, .notebook > :global(.chalk-box), .notebook > :global(.findings) { order: -1; }
  hgroup { order: 1; margin-top: 0.6rem; }
}

/* With forced colors, the look gives a pressed button's words the color that goes on a highlight. */
@media (forced-colors: active) {
  li > [aria-pressed="true"].plain { background: Highlight; }
  [aria-pressed="true"] small { color: inherit; }
  [aria-pressed="true"] .mark { border-color: currentColor; background: none; color: inherit; }
  li > .plain { padding-inline-end: 0.4rem; }
}
