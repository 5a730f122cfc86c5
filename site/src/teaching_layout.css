.sections { display: flex; gap: 1.5rem; border-bottom: 1px solid var(--border) }

.sections a {
  display: flex;
  align-items: center;
  gap: 0.4rem;
  margin-bottom: -1px;
  padding-block: 0.6rem;
  border-bottom: 2px solid transparent;
  color: var(--muted-foreground);
  font-weight: 500;
  text-decoration: none;
}

.sections a:hover { color: var(--foreground) }
.sections a[aria-current] { border-color: var(--primary-text); color: var(--primary-text) }

@media (width < 30rem) { .sections :global(svg) { display: none } }
@media print { .sections { display: none } }
