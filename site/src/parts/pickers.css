h3 { font-size: 1.05rem }
.price { color: var(--muted-foreground); white-space: nowrap }
.price b { color: var(--foreground); font-size: 1.15rem; font-variant-numeric: tabular-nums }

.tile {
  display: grid;
  grid-template: auto 1fr / auto 1fr;
  align-items: start;
  gap: 0.1rem 0.55rem;
  width: auto;
  padding: 0.7rem 0.8rem;
  border: 1px solid var(--border);
  border-radius: var(--radius);
  cursor: pointer;
  transition: background 0.15s, border-color 0.15s;

  & input { grid-area: 1 / 1; margin: 0.15rem 0 0 }
  & small, & .cost { grid-column: 1 / -1; margin-inline: 0; font-weight: 400 }
  & b { grid-area: 1 / 2; font-weight: 600 }
  &:hover { border-color: var(--ink) }
  &:has(:checked) { border-color: var(--ink); background: color-mix(in srgb, var(--tint) 55%, var(--card)) }
  &.person { padding-block: 0.5rem }
  &.locked { border: 1px dashed var(--border); background: var(--muted); color: var(--muted-foreground); cursor: default; opacity: 1 }
}

.cost {
  display: flex;
  align-items: center;
  gap: 0.3rem;
  margin-top: 0.25rem;
  font-variant-numeric: tabular-nums;
}

.locked .cost { font-size: 0.85rem }
.cost :global(svg) { flex: none; width: 0.85rem; height: 0.85rem }
