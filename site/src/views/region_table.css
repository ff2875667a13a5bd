.regions { flex: 0 1 auto; min-height: 0; margin: 0; border-inline: 0; border-radius: 0; font-size: 0.8125rem }
.regions :global(:is(th, td)) { padding-inline: 0.35rem; white-space: nowrap }
.regions :global(:is(th, td):first-child) { padding-inline-start: 1rem }
.regions :global(:is(th, td):last-child) { padding-inline-end: 1rem }
.regions :global(:is(th, td):nth-child(3)) { padding-inline-start: 0.9rem }
.regions :global(td) { height: 2rem; padding-block: 0 }

.chip-number { display: inline-block; min-width: 2rem; border-radius: 4px; background: var(--paint); text-align: center }
.disputed-cell { color: var(--disputed-ink); font-weight: 600 }
.mark { margin-inline-start: 0.25rem; color: var(--differs-ink) }
