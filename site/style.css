@import "stet/look";

@palette { color: #4b44b8; gray: warm }

:root {
  --radius: 10px;
  --font-size: 15px;
  --font-display: "Iowan Old Style", "Palatino Linotype", Charter, Georgia, serif;
  --desk: light-dark(#f7f5f0, #131211);
}

@media screen {
  html, body { background: var(--desk) }
}

h1 { font: 600 clamp(1.8rem, 4vw, 2.3rem) / 1.15 var(--font-display); letter-spacing: -0.01em }
h2 { font-size: 1.1rem }
h1, h2, h3, p, li, label { margin-block: 0; overflow-wrap: anywhere }
h1:focus { outline: none }
.card { background: var(--card) }
.badge { height: auto; max-width: 100%; white-space: normal }
.whole { display: inline-block }
dialog { width: 32rem }

/* Each benefit keeps its color on every screen. */
[data-benefit="medical"] {
  --ink: light-dark(#4640ad, #b7b2ff);
  --tint: light-dark(#e6e4fb, #302d5c);
}

[data-benefit="dental"] {
  --ink: light-dark(#0b6760, #7bd8cd);
  --tint: light-dark(#d5f0eb, #163f3b);
}

[data-benefit="vision"] {
  --ink: light-dark(#825000, #f0c270);
  --tint: light-dark(#fbebc8, #463414);
}

/* An icon on a tinted tile. */
.emblem {
  display: inline-grid;
  place-items: center;
  flex: none;
  width: 2.4rem;
  height: 2.4rem;
  border-radius: 0.7rem;
  color: var(--ink, var(--primary-text));
  background: var(--tint, var(--selected));

  & svg { width: 1.25rem; height: 1.25rem }
}

/* A picture, then a title over a detail, and then any buttons. */
.entry {
  display: flex;
  align-items: center;
  gap: 0.8rem;
  margin: 0;

  &.card { padding: 0.9rem 1.1rem }
  & > div { flex: 1; min-width: 0 }
  & p { color: var(--muted-foreground) }
  & .avatar { width: 2.4rem; height: 2.4rem; font-size: 0.85rem }
}

.entries {
  display: grid;
  grid-template-columns: minmax(0, 1fr);
  gap: 0.6rem;
  margin: 0;
  padding: 0;
  list-style: none;
}

.tiles { display: grid; grid-template-columns: repeat(auto-fill, minmax(9.6rem, 1fr)); gap: 0.5rem }

/* Equal columns line up from one person's table to the next. */
.card table { table-layout: fixed }
@media (width > 40rem) { .card tbody tr > * { padding-block: 0.5rem } }
.card tbody tr:last-child, .card tbody tr:last-child > * { border-bottom: 0 }

@media print {
  .card { break-inside: avoid }
}
