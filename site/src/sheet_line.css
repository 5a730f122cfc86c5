.line { display: grid; grid-template-columns: 9.5rem minmax(0, 1fr); gap: 0.25rem 1rem; margin: 0; break-inside: avoid }
.line.over { --topic-ink: var(--muted-foreground); --topic-tint: var(--muted) }
.when { display: grid; align-content: start; justify-items: start; padding-top: 0.3rem }

.slot {
  display: flex;
  flex-wrap: wrap;
  align-items: center;
  gap: 0.4rem 0.75rem;
  padding: 0.6rem 0.6rem 0.6rem 1rem;
  border-inline-start: 4px solid var(--topic-ink);
  border-radius: var(--radius);
  background: color-mix(in oklab, var(--topic-tint) 55%, var(--background));
}

.slot.vacant { padding-block: 0.3rem; border: 1px dashed var(--input); background: none }
.subject { display: flex; flex: 1 1 12rem; flex-wrap: wrap; align-items: center; gap: 0.2rem 0.75rem }
.subject h3 { color: var(--topic-ink); margin: 0; font-size: 1.05rem }
.attendees { display: flex; flex-basis: 100%; flex-wrap: wrap; gap: 0.35rem 0.5rem }
.attendees:empty { display: none }

@media (width < 40rem) {
  .line { grid-template-columns: minmax(0, 1fr) }
  .when { display: flex; align-items: baseline; gap: 0.5rem }
  .when > :not(small) { flex: none }
}
