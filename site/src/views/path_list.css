ul { margin: 0 -0.5rem; padding: 0; list-style: none; outline: none }
li { display: flex; align-items: center; margin: 0; padding: 0.15rem 0.25rem 0.15rem 0.5rem; border-radius: var(--radius) }
li.chosen { background: var(--selected) }
.name { flex: 1; text-align: start }
small { color: var(--muted-foreground) }
input { width: 100% }
