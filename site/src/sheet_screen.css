.days { display: flex; align-items: center; gap: 0.5rem }
.days > button { flex: none }

/* The row fades at its end, to show that it scrolls. */
.day-tabs {
  flex: 1;
  gap: 0.25rem;
  min-width: 0;
  padding-inline-end: 3rem;
  overflow-x: auto;
  border: 0;
  box-shadow: none;
  mask-image: linear-gradient(to left, transparent, black 3rem);
  scrollbar-width: thin;
}

.day-tabs :global([role=tab]) { padding-inline: 0.85rem; border: 0; border-radius: 2rem; box-shadow: none }
.day-tabs :global([aria-selected=true]) { background: var(--selected); color: var(--primary-text); font-weight: 600 }

.day { display: grid; grid-template-columns: minmax(0, 1fr) 10rem; align-items: start; gap: 1.5rem 2.5rem }
.day .stats { display: grid; grid-template-columns: 1fr }
.lines { display: grid; gap: 0.5rem; margin: 0; padding: 0; list-style: none }
h2 { font-size: 1.3rem }

@media (width < 56rem) {
  .day { grid-template-columns: minmax(0, 1fr) }
  .day .stats { grid-template-columns: repeat(3, auto) }
}

@media print { .days, button { display: none } }
