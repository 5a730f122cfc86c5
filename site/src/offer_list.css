.group {
  display: flex;
  flex-wrap: wrap;
  align-items: center;
  gap: 0.5rem 1rem;
  padding: 0.75rem 1rem;
  border-inline-start: 4px solid var(--topic-ink);
  border-radius: var(--radius);
  background: color-mix(in oklab, var(--topic-tint) 55%, var(--background));
}

.group > div { display: grid; flex: 1 1 13rem }
.group button { margin-inline-start: auto }
.day { display: grid; grid-template-columns: repeat(auto-fill, minmax(5.75rem, 1fr)); gap: 0.5rem }
.day h4 { grid-column: 1 / -1; font: 500 0.9rem var(--font-sans) }
