.welcome {
  display: grid;
  grid-template-columns: repeat(auto-fit, minmax(min(22rem, 100%), 1fr));
  align-content: center;
  align-items: center;
  gap: 2rem 4rem;
  max-width: 64rem;
  min-height: 100dvh;
  margin-inline: auto;
  padding: 1.5rem;
}

h1 { color: var(--primary-text); font-size: clamp(1.9rem, 4vw, 2.6rem) }
.sample { display: grid; gap: 0.5rem }

.sample div {
  display: flex;
  align-items: center;
  gap: 0.75rem;
  padding: 0.75rem 1rem;
  border-radius: var(--radius);
  background: var(--topic-tint);
  color: var(--topic-ink);
}

.sample b { flex: 1 }

@media (width < 52rem) { .sample { display: none } }
