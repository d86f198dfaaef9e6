.page { max-width: 70rem; margin: 0 auto; padding: 0 clamp(0.9rem, 3vw, 2rem) 4rem }

.masthead { display: flex; align-items: center; gap: 0.3rem; padding: 1rem 0 }

.home {
  display: flex;
  align-items: center;
  gap: 0.7rem;
  margin-inline-end: auto;
  color: inherit;
  text-decoration: none;
}

.home .emblem { --ink: var(--primary-foreground); --tint: var(--primary) }
.home small { display: block; color: var(--muted-foreground); line-height: 1.1 }

.progress {
  display: grid;
  grid-template-columns: repeat(5, 1fr);
  max-width: 46rem;
  margin: 0.5rem auto 2.2rem;
}

.progress a {
  position: relative;
  display: grid;
  justify-items: center;
  gap: 0.3rem;
  color: var(--muted-foreground);
  font-size: clamp(0.72rem, 3vw, 0.85rem);
  text-decoration: none;
  white-space: nowrap;
}

.progress b {
  display: grid;
  place-items: center;
  width: 1.9rem;
  height: 1.9rem;
  border: 2px solid var(--border);
  border-radius: 50%;
  background: var(--card);
}

.progress a + a::before {
  content: "";
  position: absolute;
  top: 0.9rem;
  right: calc(50% + 1.3rem);
  width: calc(100% - 2.6rem);
  border-top: 2px solid var(--border);
  pointer-events: none;
}

.progress .passed + a::before, .progress .passed b {
  border-color: var(--primary-text);
  color: var(--primary-text);
}

.progress [aria-current] { color: var(--foreground); font-weight: 600 }

.progress [aria-current] b {
  border-color: var(--primary);
  background: var(--primary);
  color: var(--primary-foreground);
}

.stage {
  display: grid;
  grid-template-columns: minmax(0, 1fr);
  gap: 1.3rem;
  max-width: 46rem;
  margin: 0 auto;
}

.stage.roomy { max-width: none }
.hint { max-width: 46rem; margin-top: 0.4rem; font-size: 1rem }
.neighbors { padding-top: 1.2rem; border-top: 1px solid var(--border) }

@media print {
  .page { padding: 0 }
  .progress, .neighbors, .masthead > :not(.home) { display: none }
}
