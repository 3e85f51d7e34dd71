.stage { position: relative; min-width: 0; min-height: 0; container-type: size; }

/* The zoom buttons have a strip of their own, so that they can't hide a print. It's under the frame,
   or beside it if the stage has more width to spare than height. */
.stage :global(.zoomable) { display: flex; flex-direction: column; }
.stage :global(.zoomable-frame) { flex: 1; min-width: 0; min-height: 0; container-type: size; }
.stage :global(.zoomable-buttons) { position: static; align-self: end; margin: 0.2rem 0.5rem 0.3rem 0.2rem; }
@container (min-aspect-ratio: 3/2) {
  .stage :global(.zoomable) { flex-direction: row; }
  .stage :global(.zoomable-buttons) { flex-direction: column; }
}

.picture { position: relative; width: min(100cqw, 150cqh); aspect-ratio: 3 / 2; }
.layers { position: absolute; inset: 0; user-select: none; -webkit-user-select: none; }

/* What lies on the slab fades out as it runs into the river. */
.layers > :global(svg:not(.scenery)) {
  position: absolute;
  inset: 0;
  width: 100%;
  height: 100%;
  mask-image:
    linear-gradient(to right, transparent, #000 2%, #000 98%, transparent),
    linear-gradient(transparent, #000 3%, #000 97%, transparent);
  mask-composite: intersect;
  will-change: transform;
}

.layers > :global(.scenery) { filter: brightness(1) sepia(0) hue-rotate(0deg) saturate(1); transition: filter 1.6s; will-change: transform; }
.dusk > :global(.scenery) { filter: brightness(0.3) sepia(1) hue-rotate(172deg) saturate(1.7); }

#templates { touch-action: none; outline: none; }
.chalking, .chalking :global(*) { cursor: crosshair; }
.dragging, .dragging :global(*) { cursor: grabbing; }

/* viewpoint.stet has to agree with this query, and with the turn. */
@media (max-aspect-ratio: 4/5) {
  .stage { height: min(150vw + 2.5rem, 100svh - var(--outside-stage, 13.25rem)); }
  .picture { width: min(100cqw, 100cqh / 1.5); aspect-ratio: 2 / 3; }
  .layers { inset: 50% auto auto 50%; width: 150%; aspect-ratio: 3 / 2; translate: -50% -50%; rotate: 90deg; }

  @container (min-aspect-ratio: 2/3) {
    .stage :global(.zoomable) { flex-direction: row; }
    .stage :global(.zoomable-buttons) { flex-direction: column; }
  }
}

/* The tray has two rows here. */
@media (width < 22.5rem) {
  .stage { --outside-stage: 15.6rem; }
}
