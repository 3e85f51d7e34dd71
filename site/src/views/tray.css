/* A card is never narrower than its name's longest word, so it may take a little from the others. */
.tray { display: grid; grid-template-columns: repeat(6, 1fr); gap: 0.5rem; padding: 0 1rem 0.9rem; container-type: inline-size; }

.pattern {
  position: relative;
  display: grid;
  align-content: start;
  justify-items: center;
  min-width: min-content;
  padding: 0.3rem 0.3rem 0.5rem;
  border: 1px solid color-mix(in srgb, var(--tint) 35%, transparent);
  border-radius: 0.6rem;
  background: color-mix(in srgb, var(--tint) 9%, transparent);
  text-align: center;
  line-height: 1.25;
  transition: translate 120ms, background-color 120ms;
}
.pattern:hover { translate: 0 -3px; background: color-mix(in srgb, var(--tint) 20%, transparent); }

svg { width: 100%; max-height: 3.6rem; fill: var(--tint); }
strong { font: 600 0.98rem var(--font-heading); }
small { color: var(--muted-foreground); font-size: 0.72rem; }

/* The number lies on a corner of the picture, so that the tray takes no more room from the slab. */
.to-find {
  position: absolute;
  inset: 0.25rem 0.25rem auto auto;
  width: 1.4em;
  border-radius: 50%;
  background: var(--tint);
  box-shadow: 0 0 0 1px var(--card);
  color: var(--card);
  font: 700 1rem/1.4 var(--font-sans);
  pointer-events: none;
}

.pattern.gray { --tint: #7d8587; color: #a3abad; }
.gray small { color: inherit; }

@media (max-width: 62rem), (max-height: 34rem) {
  .tray { gap: 0.25rem; padding: 0 0.5rem 0.5rem; }
  .pattern { padding: 0.25rem 0.1rem; }

  /* A card that has been tapped stays hovered, and would rise over a slab that's zoomed. */
  .pattern:hover { translate: none; }
  svg { height: min(7cqw, 2.4rem); }
  strong { font-size: clamp(0.66rem, 2.7cqw, 0.9rem); }
  small { display: none; }
  .to-find { inset: 1px 1px auto auto; font-size: 0.85rem; }
}

/* Six names won't go in one row here, at a size that can be read. */
@media (width < 22.5rem) {
  .tray { grid-template-columns: repeat(3, 1fr); }
  .pattern { padding-block: 0.1rem; }
  strong { font-size: 0.8rem; }
}
