.kinds { display: grid; grid-template-columns: repeat(auto-fill, minmax(13rem, 1fr)); gap: 0.6rem }

.kinds button {
  justify-content: start;
  border: 1px solid var(--border);
  border-radius: var(--radius);
  background: var(--card);
  font-weight: 600;
  line-height: 1.2;
  text-align: start;
}

.kinds button:hover { border-color: var(--primary-text) }
li.stack { --gap: 0.7rem }
