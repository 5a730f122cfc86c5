.days { display: flex; align-items: center; gap: 0.5rem }
.days > button { flex: none }
.day-tabs { flex: 1; min-width: 0; overflow-x: auto }
.lines { display: grid; gap: 0.5rem; margin: 0; padding: 0; list-style: none }
h2 { font-size: 1.4rem }

@media print { .days { display: none } }
