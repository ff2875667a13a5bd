aside { display: flex; flex-direction: column; min-height: 0; border-inline-start: 1px solid var(--border) }

.topics { flex: none; padding-inline: 1rem }
.topic { display: flex; flex: 1; flex-direction: column; min-height: 0; padding: 0 }

.topic-regions :global(.differences) { padding: 0 1rem 0.6rem }

.topic-paths { gap: 1.25rem; padding: 1rem; overflow: auto }
.topic-paths :global(section) { display: grid; grid-template-columns: minmax(0, 1fr); gap: 0.5rem }
.topic-paths :global(h2) { margin: 0; font-size: 1.05rem }
.topic-paths :global(p) { margin: 0 }

@media (width < 54rem), (height < 32rem) {
  aside { border-inline-start: 0 }
  aside :global(.regions) { max-height: 60dvh }
}
