.visits {
  display: grid;
  grid-template-columns: repeat(auto-fill, minmax(min(20rem, 100%), 1fr));
  gap: 1rem;
  margin: 0 0 1rem;
  padding: 0;
}

:is(.visit, .wait) { display: flex; align-items: start; gap: 0.5rem; margin: 0; padding: 1rem; border-radius: var(--radius); background: var(--selected) }
:is(.visit, .wait) > div { display: grid; flex: 1; gap: 0.2rem }
:is(.visit, .wait) h3 { margin: 0 0 0.3rem; font-size: 1.15rem }
:is(.visit, .wait) p { display: flex; gap: 0.45rem; margin: 0; color: var(--muted-foreground); font-size: 0.9rem }
:is(.visit, .wait) p :global(svg) { flex: none; margin-top: 0.15rem }
:is(.visit, .wait) .when { color: var(--primary-text); font-weight: 600 }
.visit .badge { justify-self: start; margin-bottom: 0.3rem }
.visit { flex-wrap: wrap }
.visit footer { display: flex; align-self: end; gap: 0.5rem; width: 100%; margin-top: 0.25rem }
.visit button { background: var(--card) }
.wait { border: 1px dashed var(--input); background: none }
.wait button { flex: none }
