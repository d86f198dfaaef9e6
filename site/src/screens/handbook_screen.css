.handbook { display: grid; grid-template-columns: minmax(0, 1fr); gap: 1rem; padding-top: 1.2rem }
h2 { margin-top: 0.8rem; font: 600 1.4rem var(--font-display) }
ul { margin: 0 }
.rules :global(table) { table-layout: auto }
.rules :global(tr > :not(:last-child)) { min-width: 0; white-space: nowrap }
