.hero {
  display: grid;
  justify-items: center;
  gap: 1rem;
  padding: 1.2rem 0 1.6rem;
  text-align: center;
}

.hero h1 { font-size: clamp(2.1rem, 5.5vw, 3.3rem) }
.hero p { max-width: 48rem; color: var(--muted-foreground); font-size: 1.08rem }
.hero .button { min-height: 2.8rem; padding-inline: 1.3rem; font-size: 1.05rem }

.story {
  display: flex;
  flex-wrap: wrap;
  align-items: center;
  gap: 0.6rem 1rem;
  margin-block: 0.9rem;
}

.story p { flex: 1 1 20rem; max-width: none }
.small-print { max-width: none; margin-top: 1.5rem; font-size: 0.88rem; text-align: center }
