@import "stet/look";

@palette { color: #ffc53d }

:root {
  --font-heading: "Iowan Old Style", Palatino, Georgia, "Liberation Serif", serif;
  --radius: 10px;
}

/* The street is as large as the window allows, after the bars above and below it. */
.game {
  --shape: 16 / 9;
  --bars: 7.5rem;
  display: grid;
  --street: min(100% - 1rem, (100dvh - var(--bars)) * var(--shape));
  grid-template-columns: 100%;
  align-content: center;
  justify-items: center;
  min-height: 100dvh;
  background: #12101c;
  color: #f4ecdf;
}

.game.tall { --shape: 9 / 16; }

.stage { position: relative; width: var(--street); }

canvas {
  display: block;
  width: 100%;
  aspect-ratio: var(--shape);
  border-radius: var(--radius);
}

.is-playing canvas { cursor: grab; touch-action: none; user-select: none; }
.is-playing canvas.holding { cursor: grabbing; }

h1 { margin: 0; font-weight: 500; }
h1 em { color: #ffc53d; }

/* The bars above and below the street */

.bar {
  display: flex;
  align-items: center;
  justify-content: center;
  gap: 0.5rem;
  width: max(var(--street), min(100% - 1rem, 44rem));
  min-height: 3.5rem;
}

.bar h1 { margin-right: auto; font-size: 1.5rem; }
.bar [role=status] { margin: 0; font-size: 1.1rem; text-align: center; }

.figures { display: flex; gap: 0.5rem; margin: 0; text-align: center; }
.figures > div { display: block; min-width: 4.2rem; }
.figures dt { color: #a9a1b8; font-size: 0.65rem; letter-spacing: 0.08em; text-transform: uppercase; }
.figures dd { margin: 0; font-size: 1.4rem; font-variant-numeric: tabular-nums; line-height: 1.1; }
.figures small { color: #a9a1b8; font-size: 0.6em; font-weight: 400; }
.figures > :first-child dd { color: #ffc53d; font-weight: 700; }

/* The picture at the end */

#photograph {
  border-radius: 2px;
  outline: 6px solid #f4ecdf;
  outline-offset: -5px;
}

/* The picture shrinks to leave room for however many lines there are under it. */
.is-finished { grid-template-rows: auto minmax(0, auto) auto; height: 100dvh; }
#photograph { width: auto; max-width: 100%; max-height: 100%; margin: auto; }

.is-finished footer { flex-wrap: wrap; gap: 0.3rem 1.2rem; padding-block: 0.4rem; }
.bar .caption { margin-right: auto; }
.caption strong, .goals strong { color: #ffc53d; }

.choices { display: flex; flex-wrap: wrap; justify-content: center; gap: 0.4rem; }

.goals { display: flex; gap: 0.8rem; margin: 0; padding: 0; color: #a9a1b8; list-style: none; }
.goals li { margin: 0; text-align: center; white-space: nowrap; }
.goals .met { color: #f4ecdf; }

@media (prefers-reduced-motion: no-preference) {
  #photograph { animation: develop 2.5s ease-out; }
}

@keyframes develop {
  from { filter: brightness(0.1) saturate(0) blur(6px); }
}

/* The cards */

.title-card, .pause-card {
  display: grid;
  gap: 1.1rem;
  padding: 1.75rem;
  border-radius: 16px;
  background: rgb(18 16 28 / 0.92);
  box-shadow: 0 1rem 3rem rgb(0 0 0 / 0.4);
}

.title-card {
  position: absolute;
  top: 50%;
  left: 3%;
  width: 26rem;
  max-width: calc(100vw - 2rem);
  max-height: 96dvh;
  overflow-y: auto;
  translate: 0 -50%;
}

.title-card h1 { font-size: 3rem; line-height: 1; }
.title-card .primary { min-height: 2.75rem; font-size: 1.05rem; }
.pause-card > * { margin: 0; }
.pause-card { background: #12101c; }
.pause-card .briefing { color: #f4ecdf; }

/* A card's main button has the focus. It stays in view, or the browser would scroll down to it.
   The shadow hides the text that scrolls behind it. */
.title-card footer, .pause-card footer {
  position: sticky;
  bottom: 0;
  display: flex;
  gap: 0.5rem;
  background: #12101c;
  box-shadow: 0 1.2rem 0.3rem 1.7rem #12101c;
}

.title-card footer button, .pause-card footer button { flex: auto; height: auto; padding-inline: 0.5rem; }

.week, .week ol { display: grid; gap: 0.4rem; margin: 0; padding: 0; list-style: none; }
.week { color: #c9c1d4; }
.week li { margin: 0; }

.week button {
  display: grid;
  grid-template-columns: 1fr auto;
  gap: 0 0.5rem;
  width: 100%;
  height: auto;
  padding: 0.4rem 0.75rem;
  text-align: start;
  white-space: normal;
  /* A day that gets the focus scrolls clear of the card's buttons. */
  scroll-margin-bottom: 5rem;
}

.week button:disabled { opacity: 0.65; }
.week b { display: flex; align-items: center; gap: 0.4rem; }
.week small { grid-column: 1 / -1; color: #c9c1d4; font-weight: 400; }

.star { color: #a9a1b8; font-size: 1.15em; }
.star.earned { color: #ffc53d; }

/* Where there's room, the week stands beside the rules. */
@media (min-width: 1000px) and (min-height: 521px) {
  .title-card { grid-template-columns: 1fr 18rem; column-gap: 2rem; width: 46rem; }
  .title-card .week { grid-area: 1 / 2 / span 4; grid-template-rows: auto 1fr; }
}

.how-to { display: grid; gap: 0.8rem; margin: 0; padding: 0; color: #c9c1d4; }
.how-to li { display: grid; grid-template-columns: 4.2rem 1fr; gap: 0.8rem; align-items: center; margin: 0; }
.how-to span { display: flex; justify-content: center; }
.how-to b { color: #f4ecdf; }

.person {
  width: 2.1rem;
  height: 2.1rem;
  background:
    radial-gradient(circle closest-side, var(--head), transparent 0),
    var(--shirt);
  border-radius: 50%;
  scale: 0.82;
}

.calm, .elder { --head: #b08f4d 10%, #f6e3ad 0 38%, #cdb070 0 44%, #f6e3ad 0 72%; }
.freezer, .bolter { --head: #241a1e 46%; }
.calm { --shirt: #3fe0c0; }
.elder { --shirt: #9db8ff; }
.freezer { --shirt: #ffc53d; }
.bolter { --shirt: #ff7aa8; }

.horn {
  padding: 0.1rem 0.6rem;
  border-radius: 1rem;
  background: #ff8a70;
  color: #1b1626;
  font-style: normal;
  font-weight: 700;
}

@media (max-width: 720px), (max-height: 520px) {
  .bar h1 { display: none; }
  .bar [role=status] { font-size: 0.95rem; }
  .bar .caption { width: 100%; }
  .goals { font-size: 0.8rem; }
  .choices button { padding-inline: 0.5rem; }
  .figures > div { min-width: 3.4rem; }
  .title-card { left: 50%; gap: 0.8rem; padding: 1.25rem; translate: -50% -50%; }
  .title-card h1 { font-size: 2.1rem; }
}

@media (max-width: 480px) {
  .figures > div { min-width: 3rem; }
  .figures dt { letter-spacing: 0.03em; white-space: nowrap; }
  .figures dd:has(small) { font-size: 1.1rem; line-height: 1.4; }
  .verdict { display: block; }
}

@media (max-width: 350px) {
  .bar, .figures { gap: 0.2rem; }
}

/* A phone on its side has no height to spare. */
@media (max-height: 520px) and (orientation: landscape) {
  .game { --bars: 5rem; }
  .bar { min-height: 2.3rem; }
  .bar .caption { width: auto; margin-right: 0; }
  .figures { gap: 1rem; }
  .figures > div { display: flex; align-items: baseline; gap: 0.4rem; }
}
