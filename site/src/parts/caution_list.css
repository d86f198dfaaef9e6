.caution {
  display: flex;
  flex-wrap: wrap;
  gap: 0.3rem 0.6rem;
  padding: 0.75rem 1rem;
  border-radius: var(--radius);
  background: var(--selected);
}

.caution :global(svg) { flex: none; margin-top: 0.2rem; color: var(--primary-text) }
.caution p { flex: 1 1 14rem; max-width: none }

@media print {
  a { display: none }
}
