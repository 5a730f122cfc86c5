.courses {
  display: grid;
  grid-template-columns: repeat(auto-fill, minmax(min(20rem, 100%), 1fr));
  gap: 1rem;
  padding-bottom: 1rem;
}

.course {
  display: grid;
  align-content: start;
  gap: 0.25rem;
  border-top: 4px solid var(--primary);
  color: inherit;
  text-decoration: none;
}

.course:hover { background: var(--selected) }
.course h3 { font-size: 1.25rem }
