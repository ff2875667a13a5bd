header {
  display: flex;
  align-items: center;
  gap: 0.25rem;
  padding: 0.6rem 1rem;
  border-bottom: 1px solid var(--border);
}

hgroup { display: flex; align-items: baseline; gap: 0.9rem; margin-inline-end: auto; min-width: 0 }
h1 { margin: 0; font: 600 1.35rem/1.1 var(--font-heading); letter-spacing: -0.01em }
hgroup p { margin: 0; color: var(--muted-foreground) }

.example { display: grid; padding-block: 0.2rem; text-align: start }
.example small { color: var(--muted-foreground) }

@media (width < 62rem) { hgroup p { display: none } }

@media (width < 30rem) {
  header { gap: 0; padding-inline: 0.75rem }
  h1 { font-size: 1.05rem }
  .primary { margin-inline-start: 0.25rem }
}
