@import "stet/look";

@palette { color: #e9b667; gray: cool }

html.dark {
  --font-heading: "Iowan Old Style", "Palatino Linotype", Palatino, Georgia, "Liberation Serif", serif;
  --background: #12333a;
  --foreground: #f4ecdc;
  --card: #0d262c;
  --popover: #0d262c;
  --muted: #1c434a;
  --muted-foreground: #aec5c2;
  --secondary: #1c434a;
  --accent: #25545c;
  --border: #2a5057;
}

/* Each animal has an ink that shows on the rock, and a tint that shows on the water. */
.allosaur { --ink: #c92a24; --tint: #ff9484; }
.iguanodon { --ink: #13783c; --tint: #8fe09a; }
.hopper { --ink: #bd1f86; --tint: #ff9fd8; }
.sauropod { --ink: #1f56c9; --tint: #92bcff; }
.raptor { --ink: #6d32c9; --tint: #c9a8ff; }
.crocodile { --ink: #04788a; --tint: #6fe3e6; }

h2 { font-family: var(--font-heading); }

.page {
  display: grid;
  grid-template: auto minmax(0, 1fr) / minmax(0, 1fr);
  height: 100dvh;
  background: radial-gradient(ellipse at 38% 45%, #5fd0c61f, transparent 70%) var(--background);
  transition: background-color 1.6s;
}
.page.night { background-color: #07131f; }


main {
  display: grid;
  grid-template: minmax(0, 1fr) auto / minmax(0, 1fr) clamp(16rem, 26vw, 21rem);
}
main > .tray { grid-area: 2 / 1; }
main > .notebook { grid-area: 1 / 2 / 3; }

/* Beside the notebook there would be too little room for the tray's names. */
@media (max-width: 38.5rem) {
  main > .tray { grid-column: 1 / 3; }
  main > .notebook { grid-row: 1; }
}

@media (max-aspect-ratio: 4/5) {
  .page { height: auto; min-height: 100dvh; }
  main { display: block; }
}

dialog .heading { display: flex; flex-wrap: wrap; align-items: center; justify-content: space-between; gap: 0.6rem; }
dialog .heading > * { margin: 0; }
dialog h2 { font-size: 1.4rem; font-weight: 500; }
