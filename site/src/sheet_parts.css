h3 { margin: 0; color: var(--topic-ink); font-size: 1.05rem }

.attendee { display: flex; align-items: baseline; gap: 0.4rem }
.attendee:has(.note) { flex-basis: 100% }
.initials { flex: none; width: 1.5rem; height: 1.5rem; background: var(--card); font-size: 0.65rem }
.name { margin-inline-end: 0.6rem; font-weight: 500 }
.note { color: var(--muted-foreground) }
