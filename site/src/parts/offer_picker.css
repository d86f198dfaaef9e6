.offer { display: grid; gap: 0.7rem; padding-top: 1rem; border-top: 1px solid var(--border) }

.aside {
  display: flex;
  align-items: center;
  gap: 0.4rem;
  color: var(--muted-foreground);
  font-size: 0.9rem;
}
