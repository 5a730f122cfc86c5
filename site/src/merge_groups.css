.move { border: 1px solid var(--topic-ink); background: var(--card); color: var(--topic-ink) }

.target {
  display: flex;
  flex-wrap: wrap;
  align-items: center;
  gap: 0.5rem 1rem;
  padding: 0.75rem 1rem;
  border-radius: var(--radius);
  background: var(--secondary);
}

.target > div { display: grid; flex: 1 1 10rem }

@media print { .move { display: none } }
