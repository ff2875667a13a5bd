/* The least height keeps the list below from jumping when a row of it is chosen. */
.explanation { display: grid; flex: none; align-content: center; gap: 0.5rem; min-height: 11.5rem; padding: 0.75rem 1rem }

header { display: flex; align-items: center; gap: 0.75rem }
header div { flex: 1 }
h2 { margin: 0; font-size: 1.1rem }
p { margin: 0 }

.number-tile {
  display: grid;
  flex: none;
  place-items: center;
  min-width: 3rem;
  height: 3rem;
  border: 1.5px solid var(--ink);
  border-radius: var(--radius);
  background: var(--paint);
  font-size: 1.25rem;
}

.count, .original, .probe, .prompt { color: var(--muted-foreground) }
.original.differs { color: var(--differs-ink); font-weight: 600 }
.probe code { padding: 0; background: none; color: var(--foreground); overflow-wrap: anywhere }
.prompt { display: grid; justify-items: center; gap: 0.5rem; padding-inline: 1.5rem; text-align: center }
