.lenses {
  display: grid;
  align-content: start;
  gap: 0.4rem;
  padding: 0.6rem;
  border: 0;
  border-inline-end: 1px solid var(--border);
  overflow: auto;
}

.lenses :global([role=tab]) {
  display: grid;
  grid-template-columns: minmax(0, 1fr);
  justify-items: start;
  gap: 0;
  height: auto;
  margin: 0;
  padding: 0.4rem 0.5rem 0.5rem;
  border: 1px solid transparent;
  border-radius: var(--radius);
  box-shadow: none;
}

.lenses :global([role=tab]:hover) { background: var(--muted) }
.lenses :global([role=tab][aria-selected=true]) { border-color: var(--ink); background: var(--paper) }

.thumbnail { --pen: 0.45px; width: 100%; height: auto; margin-bottom: 0.2rem }
strong { color: var(--foreground); font-weight: 600 }
small { color: var(--muted-foreground); font-weight: 400 }

@media (width < 70rem), (height < 32rem) {
  .lenses { grid-template-columns: repeat(4, minmax(0, 1fr)); gap: 0.1rem; padding: 0.4rem; border-inline-end: 0 }
  .lenses :global([role=tab]) { justify-items: center; padding: 0.3rem 0.1rem; font-size: 0.78rem }
  .thumbnail { --pen: 0.3px; max-width: 5.5rem }
}
