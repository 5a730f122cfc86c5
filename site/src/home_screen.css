.courses { display: grid; gap: 1rem; grid-template-columns: repeat(auto-fill, minmax(17rem, 1fr)) }
.courses:empty { display: none }

.course {
  display: grid;
  align-content: start;
  gap: 0.25rem;
  border-top: 4px solid var(--primary);
  color: inherit;
  text-decoration: none;
}

.course:hover { background: var(--selected) }
.course h3 { font-size: 1.25rem }
