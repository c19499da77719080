.sheet { padding: 0; overflow: clip; --when-width: 5rem }
.agenda { margin: 0; padding: 0; list-style: none }
.agenda > li { margin: 0 }

/* A line between topics, for a pin, free time or the finish. */
.marker {
  display: grid;
  grid-template-columns: var(--when-width) 1fr;
  gap: 0.75rem;
  margin: 0;
  padding: 0.4rem 1rem;
  border-bottom: 1px solid var(--border);
  font-size: 0.875rem;
}
.marker > span { display: flex; align-items: center; gap: 0.4rem }
.when { font-variant-numeric: tabular-nums }
.free { color: var(--muted-foreground); background: var(--hatching) }
.pin { color: var(--primary-text); font-weight: 600; background: color-mix(in oklab, var(--primary) 11%, var(--card)) }
.finish { border: 0; font-weight: 600; background: var(--muted) }
