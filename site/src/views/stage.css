.stage { position: relative; min-width: 0; min-height: 0; container-type: size; }
.layers { position: relative; width: min(100cqw, 150cqh); user-select: none; -webkit-user-select: none; }

/* What lies on the slab fades out as it runs into the river. */
.layers > svg {
  position: absolute;
  inset: 0;
  width: 100%;
  height: 100%;
  mask-image:
    linear-gradient(to right, transparent, #000 3%, #000 97%, transparent),
    linear-gradient(transparent, #000 3%, #000 97%, transparent);
  mask-composite: intersect;
  will-change: transform;
}

#templates { touch-action: none; }
.dragging, .dragging :global(*) { cursor: grabbing; }

.contested { fill: none; stroke: #1a1208; stroke-width: 3; stroke-dasharray: 5 4; pointer-events: none; }
