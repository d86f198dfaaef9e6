section { display: grid; grid-template-columns: minmax(0, 1fr); gap: 0.8rem }
h2 { margin-top: 0.8rem; font: 600 1.4rem var(--font-display); break-after: avoid }
