.workspace { display: grid; grid-template-columns: minmax(0, 1fr); align-items: start; gap: 1.2rem }

@media (width > 60rem) {
  .workspace { grid-template-columns: minmax(0, 1fr) 17rem }
  .money { position: sticky; top: 1rem }
}

.money h2 { font-size: 1rem }
.costs ol { margin: 1rem 0 0; padding: 0; list-style: none }

.costs li {
  position: relative;
  padding: 0 0 1.1rem 1.1rem;
  margin-left: 0.3rem;
  border-left: 2px solid var(--border);
}

.costs li:last-child { padding-bottom: 0; border-color: transparent }

.costs li::before {
  content: "";
  position: absolute;
  top: 0;
  left: -7px;
  width: 12px;
  height: 12px;
  border-radius: 50%;
  background: var(--primary-text);
}

.costs li:first-child::before { background: var(--input) }

.costs small {
  display: block;
  margin-bottom: 0.2rem;
  color: var(--muted-foreground);
  line-height: 12px;
}

.costs b { margin-inline-end: 0.5rem; font: 600 1.5rem var(--font-display); vertical-align: middle }
