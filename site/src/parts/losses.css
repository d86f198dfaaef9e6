.losses {
  --gap: 0.7rem;
  --tone: var(--success);
  border-color: var(--tone);
  background: var(--success-soft);
}

.losses.some { --tone: var(--warning); background: var(--warning-soft) }
h2 { display: flex; align-items: center; gap: 0.5rem; color: var(--tone) }
ul { display: grid; gap: 0.5rem; margin: 0; padding: 0; list-style: none }
.soon { font-size: 1.05rem }
.soon small { display: block }
.soon small, .later { color: var(--muted-foreground); font-size: 0.9rem }
.later { gap: 0 }
