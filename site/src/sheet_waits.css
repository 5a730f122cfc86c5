h2 { font-size: 1.3rem }
h3 { margin: 0; color: var(--topic-ink); font-size: 1.05rem }
ol { margin: 0; padding-inline-start: 2.25rem }
li { margin: 0; border-top: 1px solid var(--border); break-inside: avoid }
li::marker { color: var(--muted-foreground) }

.demand { --gap: 0.5rem }
.tally { padding: 0.2rem 0.75rem; border-radius: 1rem; background: var(--topic-tint); color: var(--topic-ink); font-weight: 500 }

.waiter { display: grid; gap: 0.3rem; padding: 0.6rem 0.5rem }
.subject { display: flex; flex-wrap: wrap; align-items: center; gap: 0.2rem 0.75rem }
