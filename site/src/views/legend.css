.legend {
  display: flex;
  flex-wrap: wrap;
  align-content: center;
  gap: 0.2rem 1.1rem;
  min-height: 2.4rem;
  margin: 0;
  padding: 0 1rem;
  color: var(--muted-foreground);
  font-size: 0.8125rem;
  list-style: none;
}

li { display: flex; align-items: center; gap: 0.4rem; margin: 0 }
.tints { display: flex; border-radius: 4px; background: var(--paper); overflow: hidden }
.tint { width: 1.9rem; background: var(--paint); color: var(--ink); font-weight: 600; text-align: center }

.swatch { width: 0.9rem; height: 0.9rem; border: 1px solid var(--input); border-radius: 3px; background: var(--paint) }
.swatch.disputed { background: repeating-linear-gradient(135deg, var(--paint) 0 3px, var(--disputed-ink) 3px 4px) }

.line { width: 1.2rem; border-top: 3px solid var(--line) }
.line.canceled, .line.interior { border-top: 1.5px dashed var(--line) }

@container (width < 28rem) {
  .legend { justify-content: center }
  .direction { display: none }
}
