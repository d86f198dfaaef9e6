form { max-width: none; margin: 0 }
.line { display: flex; flex-wrap: wrap; align-items: end; gap: 0.7rem }
.line > :first-child { flex: 1 1 18rem }
.line button, input.hand { height: 2.9rem }
.hand { font: italic 1.4rem var(--font-display) }
.signed { border-color: var(--success) }

.signed .hand {
  max-width: 26rem;
  margin-bottom: 0.5rem;
  border-bottom: 1px solid var(--input);
  color: var(--primary-text);
  font-size: 2rem;
}

@media print {
  button, .next, form .line { display: none }
}
