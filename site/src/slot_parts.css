.seats { display: inline-flex; align-items: center; gap: 3px; font-size: 0.85rem; white-space: nowrap }
.seats span { margin-inline-start: 0.3rem; color: var(--muted-foreground); font-weight: 400 }
i { width: 0.6rem; height: 0.6rem; border: 1.5px solid var(--topic-ink); border-radius: 50% }
i.taken { background: var(--topic-ink) }
