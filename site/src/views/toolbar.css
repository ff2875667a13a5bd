.toolbar { display: flex; flex-wrap: wrap; align-items: center; gap: 0.25rem; padding: 0.6rem 1rem 0 }
.segmented { margin-inline-end: 0.5rem }
.end { margin-inline-start: auto }
.ghost[aria-pressed=true] { background: var(--selected); color: var(--primary-text) }

@container (width < 43rem) { .words { display: none } }

@container (width < 31rem) {
  .toolbar { gap: 0; padding-inline: 0.5rem }
  .segmented { margin-inline-end: 0 }
  .segmented :global(svg) { display: none }
  .ghost { padding-inline: 0.45rem }
}
