.timeline {
  --names: clamp(4.2rem, 12vw, 8rem);
  display: grid;
  grid-template-columns: minmax(0, 1fr);
  gap: 1rem;
  print-color-adjust: exact;
}

.jumps button {
  height: auto;
  min-height: 1.9rem;
  max-width: 100%;
  white-space: normal;
  overflow-wrap: anywhere;
}

.jumps [aria-pressed="true"] { background: var(--foreground); color: var(--background) }

.plot { position: relative; padding: 1.5rem 0 1.9rem }
.overlay { position: absolute; inset: 0 0 0 var(--names) }

.month {
  position: absolute;
  inset-block: 0 1.9rem;
  border-left: 1px solid var(--border);
  color: var(--muted-foreground);
  font-size: 0.78rem;
  container-type: inline-size;
}

.month span { padding-left: 0.25rem }

.band {
  position: relative;
  display: grid;
  grid-template-columns: var(--names) minmax(0, 1fr);
  align-items: center;
  padding: 0.4rem 0;
  border-top: 1px solid var(--border);
}

.band > :first-child {
  padding-right: 0.5rem;
  font-size: 0.88rem;
  line-height: 1.2;
  overflow-wrap: anywhere;
}

.lanes { display: grid; gap: 2px }
.lane { position: relative; height: 1.1rem }

.bar {
  position: absolute;
  inset-block: 0;
  overflow: hidden;
  background: var(--tint);
  color: var(--ink);
  font-size: 0.73rem;
  font-weight: 600;
  line-height: 1.1rem;
  text-indent: 0.45rem;
  text-overflow: ellipsis;
  white-space: nowrap;
}

/* The cursor passes behind a label, so as not to strike it out. */
.bar span, .totals span {
  position: relative;
  z-index: 1;
  background: inherit;
  pointer-events: none;
}

/* New coverage is drawn solid, so that it stands out from what was there before. */
.bar.begins { border-radius: 0.55rem 0 0 0.55rem; background: var(--ink); color: var(--card) }
.bar.ends { border-top-right-radius: 0.55rem; border-bottom-right-radius: 0.55rem }

.totals { display: flex }

.totals div {
  height: 1.7rem;
  background: var(--secondary);
  font-size: 0.82rem;
  font-weight: 600;
  line-height: 1.7rem;
  text-align: center;
  container-type: inline-size;
}

.totals div + div { border-left: 2px solid var(--card) }

/* A label that has no room is left out, and not cut off. */
@container (width < 3.2rem) { .totals span { display: none } }
@container (width < 1.9rem) { .month:not(:nth-child(3n + 1)) span { display: none } }

input {
  position: absolute;
  clip-path: inset(0);
  inset: 0 -1rem;
  width: calc(100% + 2rem);
  max-width: none;
  height: 100%;
  margin: 0;
  opacity: 0;
  appearance: none;
  cursor: ew-resize;
  touch-action: pan-y;
}

input::-webkit-slider-thumb { width: 2rem; height: 20rem; appearance: none }
input::-moz-range-thumb { width: 2rem; height: 100% }

.cursor {
  position: absolute;
  inset-block: 1.3rem 0;
  border-left: 2px solid var(--foreground);
  pointer-events: none;
}

.cursor span {
  position: absolute;
  bottom: 0;
  left: -1px;
  padding: 0.1rem 0.5rem;
  border-radius: 4px;
  background: var(--foreground);
  color: var(--background);
  font-size: 0.82rem;
  font-weight: 600;
  white-space: nowrap;
}

input:focus-visible + .cursor span { outline: 2px solid var(--ring); outline-offset: 2px }

.readout { display: grid; grid-template-columns: repeat(auto-fit, minmax(13rem, 1fr)); gap: 0.6rem }

.readout .entry {
  align-items: start;
  min-height: 6.6rem;
  padding: 0.75rem;
  border-radius: var(--radius);
  background: color-mix(in srgb, var(--tint) 40%, var(--card));
}

.readout p { font-size: 0.85rem; line-height: 1.35 }
.readout .tier { color: var(--ink); font-weight: 600 }

@media print {
  .jumps, .cursor, .readout { display: none }
}
