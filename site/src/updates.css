.update p { margin: 0 }
.update button { flex: none; align-self: center; background: var(--card) }
