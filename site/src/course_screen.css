.steps { display: grid; grid-template-columns: minmax(0, 2fr) minmax(0, 3fr); gap: 2rem 3rem; align-items: start }
#times { outline: none; scroll-margin-top: 5rem }
.questions { display: grid; gap: 0.5rem }

.question {
  display: flex;
  align-items: center;
  gap: 0.7rem;
  padding: 0.8rem 1rem;
  border: 1px solid var(--border);
  border-radius: var(--radius);
  text-align: start;
}

.question:hover { border-color: var(--topic-ink) }
.question[aria-pressed=true] { border-color: var(--topic-ink); background: var(--topic-tint) }
.question i { flex: none; width: 0.75rem; height: 0.75rem; margin: 0.125rem; border-radius: 50%; background: var(--topic-ink) }
.title { flex: 1; font-weight: 500 }

@media (width < 48rem) { .steps { grid-template-columns: minmax(0, 1fr) } }
