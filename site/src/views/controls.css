.controls { display: grid; gap: 0.35rem; padding-top: 0.8rem; border-top: 1px solid var(--border); }
.controls > button { justify-self: start; margin-top: 0.3rem; }

.slider { grid-template-columns: auto 1fr; gap: 0; font-size: 0.85rem; }
.reading { justify-self: end; color: var(--muted-foreground); font-weight: 400; font-variant-numeric: tabular-nums; }
.range { grid-column: 1 / -1; width: 100%; accent-color: var(--tint); }

/* On a laptop, the notebook's list needs the room. */
@media (max-height: 50rem) and (aspect-ratio > 4/5) {
  .controls { gap: 0.1rem; padding-top: 0.4rem; }
  .controls > button { margin-top: 0.1rem; }
}
