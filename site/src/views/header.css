header {
  display: flex;
  align-items: center;
  gap: 0.25rem;
  padding: 0.6rem 1rem;
  border-bottom: 1px solid var(--border);
}

hgroup { display: flex; align-items: baseline; gap: 0.9rem; margin-inline-end: auto; min-width: 0 }
h1 { margin: 0; font: 600 1.35rem/1.1 var(--font-heading); letter-spacing: -0.01em }
hgroup p { margin: 0; color: var(--muted-foreground) }

.example { display: grid; padding-block: 0.2rem; text-align: start }
.example small { color: var(--muted-foreground) }
