@import "stet/look";

@palette { color: #ffc53d }

:root {
  --font-heading: "Iowan Old Style", Palatino, Georgia, "Liberation Serif", serif;
  --radius: 10px;
}

body { background: #12101c; }

/* The street is as large as the window allows, after the bars above and below it. */
.game {
  --shape: 16 / 9;
  --bars: 7.5rem;
  display: grid;
  grid-template-columns: min(100% - 1rem, (100dvh - var(--bars)) * var(--shape));
  place-content: center;
  min-height: 100dvh;
}

.game.tall { --shape: 9 / 16; }

.stage { position: relative; }

canvas {
  display: block;
  width: 100%;
  aspect-ratio: var(--shape);
  border-radius: var(--radius);
}
